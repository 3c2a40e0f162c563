// What the lava runs over, before any has been laid.
import ./grid { Grid, Spot }

// A rectangle of cells, which includes these columns and rows.
pub data Bounds { west: Int, east: Int, north: Int, south: Int }

// The cells of one row from `west` to `east`, including both.
pub data Strip { y: Int, west: Int, east: Int }

pub fn Strip.size(self) -> Int { @east - @west + 1 }

// A sea cell's level is that of the water.
pub type Ground {
  pub readonly levels: Grid<Int>,
  pub readonly sea: Grid<Bool>,
  pub readonly land_bounds: Bounds,  // All the land is within this.
  strips: List<List<Strip>>,         // Each row's land, from the west.
}
  claim @sea.columns == @levels.columns and @sea.rows == @levels.rows
  claim every y, row in @strips {
    every strip in row { strip.y == y and is_dry(@sea, strip) }
  }

spec fn is_dry(sea: Grid<Bool>, strip: Strip) -> Bool {
  every spot: Spot {
    if spot.y == strip.y and strip.west <= spot.x <= strip.east {
      sea.has(spot) and not sea.at(spot)
    }
  }
}

pub fn Ground.new(take levels: Grid<Int>, take sea: Grid<Bool>) -> Ground {
  require sea.columns == levels.columns, sea.rows == levels.rows

  strips = List.filled_by(sea.rows, y => strips_of_land(sea, y))
  Ground { land_bounds: bounds_of(strips), strips, levels, sea }
}

fn strips_of_land(sea: Grid<Bool>, y: Int) -> List<Strip> {
  require 0 <= y < sea.rows
  claim every strip in result { strip.y == y and is_dry(sea, strip) }

  var strips = List<Strip>(), west = 0
  for x in 0..=sea.columns {
    if x < sea.columns and not sea.at(Spot { x, y }) { continue }
    if west < x { strips.push(Strip { y, west, east: x - 1 }) }
    west = x + 1
  }

  strips
}

// The smallest rectangle that holds these rows of strips. It's empty if they all are.
fn bounds_of(rows: [List<Strip>]) -> Bounds {
  var bounds = Bounds { west: Int.max_value(), east: -1, north: rows.size, south: -1 }
  for y, row in rows {
    (some(first), some(last)) = (row.first(), row.last()) else continue
    bounds = Bounds {
      west: min(bounds.west, first.west),
      east: max(bounds.east, last.east),
      north: min(bounds.north, y),
      south: y,
    }
  }

  bounds
}

pub fn Ground.has(self, spot: Spot) -> Bool { @levels.has(spot) }

pub fn Ground.at(self, spot: Spot) -> Int {
  require @has(spot)

  @levels.at(spot)
}

pub fn Ground.is_land(self, spot: Spot) -> Bool { @has(spot) and not @sea.at(spot) }
pub fn Ground.is_sea(self, spot: Spot) -> Bool { @has(spot) and @sea.at(spot) }

// The parts of a strip that are land. Its row has to be on the map, though its ends needn't be.
pub fn Ground.land_along(self, line: Strip) -> List<Strip> {
  require 0 <= line.y < @levels.rows
  claim every part in result {
    is_dry(@sea, part) and part.y == line.y and line.west <= part.west and part.east <= line.east
  }

  row = @strips[line.y]
  first = row.partition_point(strip => strip.east < line.west)
  end = row.partition_point(strip => strip.west <= line.east)
  row[first..end].map(strip => {
    Strip { ..strip, west: max(strip.west, line.west), east: min(strip.east, line.east) }
  })
}
