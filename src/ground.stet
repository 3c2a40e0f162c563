// What the lava runs over, before any has been laid.
import ./grid { Grid, Spot }

// A rectangle of cells, which includes these columns and rows.
pub data Bounds { west: Int, east: Int, north: Int, south: Int }

// A sea cell's level is that of the water.
pub type Ground {
  pub readonly levels: Grid<Int>,
  pub readonly sea: Grid<Bool>,
  pub readonly land: Bounds,
}
  claim @sea.columns == @levels.columns and @sea.rows == @levels.rows

pub fn Ground.new(take levels: Grid<Int>, take sea: Grid<Bool>) -> Ground {
  require sea.columns == levels.columns, sea.rows == levels.rows

  Ground { land: bounds_of_land(sea), levels, sea }
}

// The smallest rectangle that holds all the land. It's empty if there's none.
fn bounds_of_land(sea: Grid<Bool>) -> Bounds {
  var land = Bounds { west: sea.columns, east: -1, north: sea.rows, south: -1 }
  for y in 0..sea.rows {
    row = sea.cells[y * sea.columns..(y + 1) * sea.columns]
    (some(west), some(east)) =
      (row.find(false), row.find_last_where(is_sea => not is_sea)) else continue
    land = Bounds {
      west: min(land.west, west),
      east: max(land.east, east),
      north: min(land.north, y),
      south: y,
    }
  }

  land
}

pub fn Ground.has(self, spot: Spot) -> Bool { @levels.has(spot) }

pub fn Ground.at(self, spot: Spot) -> Int {
  require @has(spot)

  @levels.at(spot)
}

pub fn Ground.is_land(self, spot: Spot) -> Bool { @has(spot) and not @sea.at(spot) }
pub fn Ground.is_sea(self, spot: Spot) -> Bool { @has(spot) and @sea.at(spot) }
