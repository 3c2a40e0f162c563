// The map's heights, and which of its cells are sea.
import ./grid { Grid, Spot }
import ./heights { Height, lowest_height }

// A sea cell's height is that of the water, whatever its depth.
pub type Terrain { pub readonly heights: Grid<Height>, pub readonly sea: Grid<Bool> }
  claim @sea.columns == @heights.columns and @sea.rows == @heights.rows

// Without `sea_meters`, it's all land.
pub fn Terrain.new(take heights: Grid<Height>, sea_meters: Height? = none) -> Terrain {
  level = sea_meters else return Terrain { sea: heights.map(_ => false), heights }
  sea = flood(heights.map(height => height <= level))
  leveled = Grid.filled_by(heights.columns, heights.rows, spot => if sea.at(spot) {
    level
  } else {
    heights.at(spot)
  })

  Terrain { heights: leveled, sea }
}

// A missing height that isn't sea.
pub data Gap { spot: Spot }

pub Gap is Shown {
  fn text(self) -> LogLine {
    "the height at x {@spot.x}, y {@spot.y} is missing. Fill it in, unless it's sea, which needs sea_meters in the plan and a way to the map's edge"
  }
}

// The sea covers a missing height as it would the lowest ground.
pub fn Terrain.with_gaps(given: Grid<Height?>, sea_meters: Height?) -> Terrain {
  terrain = Terrain(given.map(height => height else lowest_height), sea_meters)
  for index, height in given.cells {
    if height is none and not terrain.sea.cells[index] { fail Gap { spot: given.spot_at(index) } }
  }

  terrain
}

// Lets the water in from the map's edge, over the cells that are low enough.
fn flood(low: Grid<Bool>) -> Grid<Bool> {
  var sea = Grid.filled_by(low.columns, low.rows, spot => low.is_on_edge(spot) and low.at(spot))
  var front = List<Spot>()
  for index, is_sea in sea.cells {
    if is_sea { front.push(sea.spot_at(index)) }
  }

  while front.pop() is some(spot) {
    for next in spot.sides() {
      if low.has(next) and low.at(next) and not sea.at(next) {
        sea.set(next, true)
        front.push(next)
      }
    }
  }

  sea
}
