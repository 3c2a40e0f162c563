// Draws the ground, the sea and the burial frequency as layers of SVG, in the contour module's
// units.
import markup
import ./contour
import ./grid { Grid, Spot }
import ./heights { Height }
import ./ink

// Each band runs from its own share of the trials up to the next band's. The rare ones are faint,
// so that the ground shows through them.
pub table Band | per_thousand: Int | color: Str | opacity: F64 {
  ever         | 0                 | "#ffe45c"  | 0.45
  half         | 5                 | "#ffc93c"  | 0.55
  one          | 10                | "#ff9f24"  | 0.6
  two          | 20                | "#f56a14"  | 0.7
  five         | 50                | "#d92b1a"  | 0.8
  ten          | 100               | "#a00a35"  | 0.9
  twenty       | 200               | "#5f0848"  | 0.9
  fifty        | 500               | "#1e0730"  | 0.9
}

// The fewest burials that put a cell in this band, or a higher one.
pub fn Band.least_burials(self, trials: Int) -> Int {
  require trials >= 1
  claim result >= 1 and 1000 * result >= @per_thousand * trials
  claim result == 1 or 1000 * (result - 1) < @per_thousand * trials

  max((@per_thousand * trials).ceil_div(1000), 1)
}

// The bands are painted in order, each over the last.
pub fn burial_bands(burials: Grid<Int>, sea: Grid<Bool>, trials: Int) -> List<Html> {
  require sea.cells.size == burials.cells.size

  // Counts rise steeply from a flow's edge, and their logarithms give smoother outlines.
  var logs = burials.map(count => (F64(count) + 0.5).ln())
  Band.all.map(band => {
    level = F64(band.least_burials(trials)).ln()

    // The sea is put just short of the band, which then runs on under the water. Otherwise it would
    // fade toward the coast.
    for index, is_sea in sea.cells {
      if is_sea { logs.set(logs.spot_at(index), level - 1e-9) }
    }

    outline = contour.path(logs, level)
    layer: Html = "<path fill='{band.color}' opacity='{band.opacity}' d='{outline}'/>\n"
    layer
  })
}

// This goes over the relief and the lava, and hides them. The other maps reuse it as #water.
pub fn water(sea: Grid<Bool>) -> Html {
  outline = contour.path(sea.map(is_sea => if is_sea { 1.0 } else { 0.0 }), 0.5)
  """
    <path id="water" fill="{ink.sea_color}" d="{outline}"/>
    <clipPath id="offshore"><use href="#water"/></clipPath>

    """
}

// The line is clipped to the water, since on a fine ground it's wider than a cell of land.
pub fn coastline(width: F64) -> Html {
  "<use href='#water' clip-path='url(#offshore)' stroke='{ink.coast_color}' stroke-width='{2.0 * width}' stroke-linejoin='round'/>\n"
}

pub data Relief { layers: Html, contour_meters: Int }

// A wall map can't show more detail than this, so a finer ground is averaged to keep the file
// small.
const most_cells_across = 700

fn averaged(heights: Grid<Height>, block: Int) -> Grid<F64> {
  Grid.filled_by(heights.columns.ceil_div(block), heights.rows.ceil_div(block), spot => {
    var total = 0.0, count = 0
    for y in spot.y * block..min((spot.y + 1) * block, heights.rows) {
      for x in spot.x * block..min((spot.x + 1) * block, heights.columns) {
        total += heights.at(Spot { x, y })
        count += 1
      }
    }

    total / F64(count)
  })
}

// The rise per cell between a cell's neighbors on one axis. At the edge, the cell stands in for
// one.
fn rise(ground: Grid<F64>, spot: Spot, dx: Int, dy: Int) -> F64 {
  before = Spot { x: max(spot.x - dx, 0), y: max(spot.y - dy, 0) }
  after = Spot { x: min(spot.x + dx, ground.columns - 1), y: min(spot.y + dy, ground.rows - 1) }
  if before == after { return 0.0 }
  (ground.at(after) - ground.at(before)) / F64(after.x - before.x + after.y - before.y)
}

// How much darker each cell is than level ground, under a sun in the north-west. Slopes are
// exaggerated, as on most relief maps.
fn darkness(ground: Grid<F64>, cell_meters: F64) -> Grid<F64> {
  Grid.filled_by(ground.columns, ground.rows, spot => {
    east = 2.2 * rise(ground, spot, 1, 0) / cell_meters
    south = 2.2 * rise(ground, spot, 0, 1) / cell_meters
    1.0 - (1.0 + 0.7 * (east + south)) / (1.0 + east * east + south * south).sqrt()
  })
}

// The smallest of 1, 2, 5, 10, 20 and so on that's at least `least`.
pub fn round_number(least: F64) -> Int {
  var power = 1
  loop {
    for step in [1, 2, 5] {
      if F64(step * power) >= least { return step * power }
    }

    power *= 10
  }
}

fn tint(share: F64) -> Text {
  channel = [(186.0, 232.0), (203.0, 226.0), (184.0, 220.0)].map(((low, high)) => {
    (low + (high - low) * share.sqrt()).to_int_clamped(0, 255).hex(2)
  })

  "#{channel.join("")}"
}

pub fn relief(heights: Grid<Height>, cell_meters: F64) -> Relief {
  block = max(heights.columns, heights.rows).ceil_div(most_cells_across)
  ground = averaged(heights, block)
  lowest = ground.cells.min() else panic("a grid has a cell")
  highest = ground.cells.max() else panic("a grid has a cell")
  contour_meters = round_number((highest - lowest) / 35.0)

  var tints = List<Html>(), shadows = List<Html>()
  var level = (lowest / F64(contour_meters)).floor() * F64(contour_meters)
  while level <= highest {
    color = tint(max(level - lowest, 0.0) / max(highest - lowest, 1.0))
    tints.push("<path fill='{color}' d='{contour.path(ground, level)}'/>\n")
    level += F64(contour_meters)
  }

  dark = darkness(ground, cell_meters * F64(block))
  light = dark.map(value => -value)
  for step in 0..16 {
    shadows.push("<path fill='#1d2433' d='{contour.path(dark, 0.04 + 0.08 * F64(step))}'/>\n")
  }

  for step in 0..5 {
    shadows.push("<path fill='#fffdf4' d='{contour.path(light, 0.04 + 0.08 * F64(step))}'/>\n")
  }

  line_width = F64(max(ground.columns, ground.rows)) / 160.0
  layers: Html = """
    <g transform="scale({block})">
    <g stroke="#4a4636" stroke-opacity=".25" stroke-width="{line_width}">{tints}</g>
    <g fill-opacity=".056">{shadows}</g>
    </g>
    """
  Relief { layers, contour_meters }
}
