// The map's heights, and which of its cells are sea.
import ./grid { Grid, Spot }
import ./heights { Height, lowest_height }

// A sea cell's height is that of the water, whatever its depth.
pub type Terrain { pub readonly heights: Grid<Height>, pub readonly sea: Grid<Bool> }
  claim @sea.columns == @heights.columns and @sea.rows == @heights.rows

// Whether a cell is on the map's edge, or shares a side with one that's wet.
spec fn is_open_to(wet: Grid<Bool>, spot: Spot) -> Bool {
  wet.is_on_edge(spot) or any other: Spot {
    wet.has(other) and wet.at(other) and (other.x - spot.x).abs() + (other.y - spot.y).abs() == 1
  }
}

// Whether water that covers the `wet` cells would spread no further.
spec fn is_settled(wet: Grid<Bool>, low: Grid<Bool>) -> Bool {
  wet.columns == low.columns and wet.rows == low.rows and every spot: Spot {
    if low.has(spot) and low.at(spot) and is_open_to(wet, spot) { wet.at(spot) }
  }
}

// Whether `sea` holds just the cells that the water has to reach, so not a hollow that it can't.
spec fn is_least_flood(sea: Grid<Bool>, low: Grid<Bool>) -> Bool {
  is_settled(sea, low) and is_within_every_flood(sea, low)
}

spec fn is_within_every_flood(sea: Grid<Bool>, low: Grid<Bool>) -> Bool {
  every wet: Grid<Bool>, spot: Spot {
    if is_settled(wet, low) and wet.has(spot) and sea.has(spot) and sea.at(spot) { wet.at(spot) }
  }
}

// Without `sea_meters`, it's all land.
pub fn Terrain.new(take heights: Grid<Height>, sea_meters: Height? = none) -> Terrain {
  spec given = (old heights)
  claim result.heights.columns == given.columns and result.heights.rows == given.rows
  claim if sea_meters is some(level) {
    is_least_flood(result.sea, given.map(height => height <= level))
  }

  claim every spot: Spot {
    if given.has(spot) {
      if result.sea.at(spot) {
        sea_meters is some(level)
          and given.at(spot) <= level
          and identical(result.heights.at(spot), level)
      } else {
        identical(result.heights.at(spot), given.at(spot))
      }
    }
  }

  level = sea_meters else return Terrain { sea: heights.map(_ => false), heights }
  sea = flood(heights.map(height => height <= level))
  leveled = Grid.filled_by(heights.columns, heights.rows, spot => if sea.at(spot) {
    level
  } else {
    heights.at(spot)
  })

  Terrain { heights: leveled, sea }
}

pub fn Terrain.is_sea(self, spot: Spot) -> Bool { @sea.has(spot) and @sea.at(spot) }

// A missing height that isn't sea.
pub data Gap { spot: Spot }

pub Gap is Shown {
  fn text(self) -> LogLine {
    "the height at x {@spot.x}, y {@spot.y} is missing. Fill it in, unless it's sea, which needs sea_meters in the plan and a way to the map's edge"
  }
}

// The sea covers a missing height as it would the lowest ground.
pub fn Terrain.with_gaps(given: Grid<Height?>, sea_meters: Height?) -> Terrain {
  claim if succeeds {
    result.sea.cells.size == given.cells.size and every index, height in given.cells {
      if height is none { result.sea.cells[index] }
    }
  }

  terrain = Terrain(given.map(height => height else lowest_height), sea_meters)
  for index, height in given.cells {
    if height is none and not terrain.sea.cells[index] { fail Gap { spot: given.spot_at(index) } }
  }

  terrain
}

// Whether the water has come in at the edge, and gone nowhere that it shouldn't.
spec fn is_on_its_way(sea: Grid<Bool>, low: Grid<Bool>) -> Bool {
  sea.columns == low.columns
    and sea.rows == low.rows
    and is_within_every_flood(sea, low)
    and every spot: Spot {
      if low.has(spot) {
        if sea.at(spot) { low.at(spot) } else { not (low.at(spot) and low.is_on_edge(spot)) }
      }
    }
}

spec fn has_spread(sea: Grid<Bool>, low: Grid<Bool>, spot: Spot) -> Bool {
  every side: Spot {
    if sea.has(side)
        and low.has(side)
        and low.at(side)
        and (side.x - spot.x).abs() + (side.y - spot.y).abs() == 1 {
      sea.at(side)
    }
  }
}

// Lets the water in from the map's edge, over the cells that are low enough.
fn flood(low: Grid<Bool>) -> Grid<Bool> {
  claim is_least_flood(result, low)
  claim every spot: Spot {
    if low.has(spot) and result.at(spot) { low.at(spot) }
  }

  var sea = Grid.filled_by(low.columns, low.rows, spot => low.is_on_edge(spot) and low.at(spot))
  var front = List<Spot>()
  for index, is_sea in sea.cells {
    invariant every spot in front { sea.has(spot) and sea.at(spot) }
    invariant every spot: Spot {
      if sea.has(spot) and sea.at(spot) and sea.index(spot) < index { front.has(spot) }
    }

    if is_sea { front.push(sea.spot_at(index)) }
  }

  while front.pop() is some(spot) {
    invariant is_on_its_way(sea, low)
    invariant every other in front { sea.has(other) and sea.at(other) }
    invariant every other: Spot {
      if sea.has(other) and sea.at(other) { front.has(other) or has_spread(sea, low, other) }
    }

    for done, next in spot.sides() {
      invariant is_on_its_way(sea, low) and sea.has(spot) and sea.at(spot)
      invariant every other: Spot {
        if sea.has(other) and sea.at(other) and other != spot {
          front.has(other) or has_spread(sea, low, other)
        }
      }

      invariant every side in spot.sides()[..done] {
        if low.has(side) and low.at(side) { sea.at(side) }
      }

      if low.has(next) and low.at(next) and not sea.at(next) {
        sea.set(next, true)
        front.push(next)
      }
    }
  }

  sea
}
