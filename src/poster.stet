// The wall map, as an SVG file.
import markup
import ./contour { units_per_cell }
import ./coordinates { Axis }
import ./field { Field }
import ./fissure { Fissure }
import ./ink { Anchor, fissure_mark, fitted_text, north_arrow, rank_badge, text, vent_mark }
import ./labels { Box, Line, Marker }
import ./lettering { Font }
import ./panel
import ./plan { Plan, Vent }
import ./report { Standing }
import ./shade
import ./site { Site }
import ./tally { Tally }
import ./trial { bare_field, run_trial }

const margin = 40.0
const map_room = Box { x: margin, y: 130.0, width: 1200.0, height: 900.0 }

// Map coordinates are longer than rows' numbers, and need more space on the left.
const survey_room = Box { ..map_room, x: map_room.x + 50.0, width: map_room.width - 50.0 }
const panel_x = map_room.x + map_room.width + margin
const page_width = panel_x + panel.width + margin

// Where a map lies on the page.
data Frame { box: Box, cell_size: F64 }

// The largest frame that fits in `room`, centered along its top.
fn Frame.fit(site: Site, room: Box) -> Frame {
  (columns, rows) = (F64(site.terrain.heights.columns), F64(site.terrain.heights.rows))
  cell_size = min(room.width / columns, room.height / rows)
  (width, height) = (columns * cell_size, rows * cell_size)
  Frame { box: Box { x: room.x + (room.width - width) / 2.0, y: room.y, width, height }, cell_size }
}

fn Frame.x(self, column: Int) -> F64 { @box.x + (F64(column) + 0.5) * @cell_size }
fn Frame.y(self, row: Int) -> F64 { @box.y + (F64(row) + 0.5) * @cell_size }
fn Frame.bottom(self) -> F64 { @box.y + @box.height }

// One of the page's units, in the contour module's.
fn Frame.unit(self) -> F64 { F64(units_per_cell) / @cell_size }

// Shows layers that are in the contour module's units, and clips them to the map.
fn Frame.show(self, site: Site, layers: Html) -> Html {
  (across, down) =
    (site.terrain.heights.columns * units_per_cell, site.terrain.heights.rows * units_per_cell)
  """
    <svg x="{@box.x}" y="{@box.y}" width="{@box.width}" height="{@box.height}" viewBox="0 0 {across} {down}">{layers}</svg>
    <rect x="{@box.x}" y="{@box.y}" width="{@box.width}" height="{@box.height}" fill="none" stroke="{ink.color}"/>

    """
}

fn Frame.top_tick(self, x: F64, number: Str) -> Html {
  "<path d='M{x} {@box.y}v-5' stroke='{ink.color}'/>{text(x, @box.y - 8.0, :small, number, :middle)}"
}

fn Frame.left_tick(self, y: F64, number: Str) -> Html {
  "<path d='M{@box.x} {y}h-5' stroke='{ink.color}'/>{text(@box.x - 7.0, y + 4.0, :small, number, :end)}"
}

const tick_gap = 100.0

// An edge that's too short to meet any of the usual numbers gets one that's less round.
fn round_coordinates(axis: Axis, units_per_meter: F64) -> List<F64> {
  usual = axis.multiples(shade.round_number(1000.0 * tick_gap / units_per_meter))
  if not usual.is_empty() { return usual }
  millimeters = 1000.0 * F64(axis.cells) * axis.cell_meters
  copy axis.multiples(shade.round_number(millimeters / 3.0)).first_items(1)
}

// Numbers the edges, so that the curator can read off a place for the plan.
fn ticks(site: Site, frame: Frame) -> List<Html> {
  var parts = List<Html>()
  if site.placement is some(map) {
    scale = frame.cell_size / map.cell_meters()
    for east in round_coordinates(map.east, scale) {
      parts.push(frame.top_tick(frame.box.x + (east - map.east.low_edge()) * scale, "{east}"))
    }

    for north in round_coordinates(map.north, scale) {
      parts.push(
        frame.left_tick(frame.bottom() - (north - map.north.low_edge()) * scale, "{north}")
      )
    }
  } else {
    step = shade.round_number(tick_gap / frame.cell_size)
    for column in 0..site.terrain.heights.columns by step {
      parts.push(frame.top_tick(frame.x(column), "{column}"))
    }

    for row in 0..site.terrain.heights.rows by step {
      parts.push(frame.left_tick(frame.y(row), "{row}"))
    }
  }

  parts
}

fn Frame.line(self, fissure: Fissure) -> Line {
  (start, end) = (fissure.start, fissure.end)
  Line { x1: @x(start.x), y1: @y(start.y), x2: @x(end.x), y2: @y(end.y) }
}

// A village or a vent on the large map: what's drawn there, and what its name has to keep clear of.
data Landmark { symbol: Html, marker: Marker }

// A fissure has only its line, which goes under all the landmarks. It's named by its middle, since
// its ends often meet other vents.
fn Frame.vent_landmark(self, vent: Vent) -> Landmark {
  if vent.fissure() is some(fissure) {
    (x, y) = @line(fissure).middle()
    marker = Marker { name: vent.name, x, y, is_on_line: true, font: :vent }
    return Landmark { symbol: "", marker }
  }

  (x, y) = (@x(vent.spot.x), @y(vent.spot.y))
  Landmark { symbol: vent_mark(x, y), marker: Marker { name: vent.name, x, y, font: :vent } }
}

// A name would hide much of a small outline, so it goes outside. In a large one it stays by the
// badge, where it can't be taken for another village's.
fn Frame.village_landmark(self, standing: Standing, cell_meters: F64) -> Landmark {
  village = standing.village
  var marker = Marker { name: village.name, x: @x(village.spot.x), y: @y(village.spot.y) }
  outline = village.radius_meters / cell_meters * @cell_size
  if marker.radius < outline <= 4.0 * marker.radius { marker.radius = outline }
  Landmark { symbol: rank_badge(marker.x, marker.y, standing.rank), marker }
}

// The name may be narrower than its box, so it keeps to the side that's next to the marker.
fn label(marker: Marker, box: Box) -> Html {
  (x, anchor) = if box.x > marker.x {
    (box.x + 3.0, Anchor.start)
  } else if box.x + box.width < marker.x {
    (box.x + box.width - 3.0, Anchor.end)
  } else {
    (marker.x, Anchor.middle)
  }

  ink.haloed_text(x, box.y + box.height - 5.0, marker.font, marker.name, anchor)
}

// The villages at most risk get the first choice of where their names go, and are drawn on top.
fn places(plan: Plan, standings: [Standing], frame: Frame) -> List<Html> {
  landmarks = standings.map(row => frame.village_landmark(row, plan.cell_meters))
    + plan.vents.map(vent => frame.vent_landmark(vent))
  lines = plan.vents.filter_map(vent => vent.fissure()).map(fissure => frame.line(fissure))
  boxes = labels.place(landmarks.map(landmark => landmark.marker), lines, frame.box, panel_x)
  var parts = lines.map(line => fissure_mark(line))
  for index, landmark in reverse landmarks {
    parts.push(landmark.symbol)
    parts.push(label(landmark.marker, boxes[index]))
  }

  parts
}

// These are in the contour module's units, so that they're clipped along with the shading.
fn outlines(plan: Plan, frame: Frame) -> List<Html> {
  cell = F64(units_per_cell)
  plan.villages
    .filter(village => village.has_radius())
    .map(
      village => ink.village_outline(
        (F64(village.spot.x) + 0.5) * cell,
        (F64(village.spot.y) + 0.5) * cell,
        village.radius_meters / plan.cell_meters * cell,
        frame.unit(),
      )
    )
}

const example_count = 4
const example_gap = 20.0

// Where one of the small maps lies, in a row below the large one.
fn example_frame(site: Site, main: Frame, number: Int) -> Frame {
  width = (map_room.width + example_gap) / F64(example_count) - example_gap
  x = map_room.x + F64(number) * (width + example_gap)
  Frame.fit(site, Box { x, y: main.bottom() + 58.0, width, height: 0.75 * width })
}

fn single_flow(field: Field, has_sea: Bool, frame: Frame) -> Html {
  outline = contour.path(field.lava.map(liters => if liters > 0 { 1.0 } else { 0.0 }), 0.5)
  sea: Html = if has_sea { "<use href='#water'/>{shade.coastline(0.6 * frame.unit())}" } else { "" }
  "<use href='#relief'/><path fill='#e0320f' stroke='#8c1608' stroke-width='8' d='{outline}'/>{sea}"
}

// Even under a very narrow map, a vent's name gets this much room, which is about eight letters.
const least_name_room = 65.0

fn caption(vent: Vent, liters: Int, frame: Frame) -> Html {
  (font, size) = (Font.small, ", {liters.ceil_div(1000).with_commas()} m³")
  name = font.fit(vent.name, max(frame.box.width - font.width(size), least_name_room))
  text(frame.box.x + frame.box.width / 2.0, frame.bottom() + 18.0, font, name + size, :middle)
}

// Runs the first few trials again, to show what the large map is made of.
fn examples(site: Site, seed: Int, trials: Int, main: Frame) -> List<Html> {
  var field = bare_field(site.terrain, site.plan)
  var parts: List<Html> = [text(margin, main.bottom() + 44.0, :heading, "One eruption at a time")]
  for number in 0..min(trials, example_count) {
    trial = run_trial(edit field, site.plan, seed, number)
    frame = example_frame(site, main, number)
    parts.push(frame.show(site, single_flow(field, site.plan.has_sea(), frame)))
    parts.push(vent_mark(frame.x(field.vent.x), frame.y(field.vent.y)))
    parts.push(caption(site.plan.vents[trial.vent], trial.liters, frame))
  }

  parts
}

// `seed` is the one that the trials were run with.
pub fn draw(site: Site, tally: Tally, seed: Int) -> Text {
  relief = shade.relief(site.terrain.heights, site.plan.cell_meters)
  standings = report.standings(site.plan, tally)
  frame = Frame.fit(site, if site.placement is none { map_room } else { survey_room })
  bands = shade.burial_bands(tally.burials, site.terrain.sea, tally.trials)
  sea: Html = if site.plan.has_sea() {
    "{shade.water(site.terrain.sea)}{shade.coastline(frame.unit())}"
  } else {
    ""
  }

  layers: Html = "<g id='relief'>{relief.layers}</g>{bands}{sea}{outlines(site.plan, frame)}"
  lead = "Where the lava went in {report.counted(tally.trials, "simulated eruption")}, each on untouched ground"
  side = panel.draw(
    site.plan,
    tally,
    standings,
    relief.contour_meters,
    site.plan.cell_meters / frame.cell_size,
  )
  page_height = max(example_frame(site, frame, 0).bottom() + 18.0, map_room.y + side.y) + margin
  page: Html = """
    <svg xmlns="http://www.w3.org/2000/svg" viewBox="0 0 {page_width} {page_height}">
    <title>{site.plan.title}</title>
    {lettering.style}
    <rect width="100%" height="100%" fill="{ink.paper_color}"/>
    {fitted_text(margin, 62.0, :title, site.plan.title, page_width - 2.0 * margin)}
    {text(margin, 93.0, :lead, lead)}
    {frame.show(site, layers)}
    {ticks(site, frame)}
    {north_arrow(frame.box.x + frame.box.width + margin / 2.0, frame.box.y + 60.0)}
    {places(site.plan, standings, frame)}
    {examples(site, seed, tally.trials, frame)}
    <g transform="translate({panel_x} {map_room.y})">{side.parts}</g>
    </svg>

    """
  page.xml()
}
