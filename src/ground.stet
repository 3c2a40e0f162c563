// What the lava runs over, before any has been laid.
import ./grid { Grid, Spot }

// A sea cell's level is that of the water.
pub type Ground { pub readonly levels: Grid<Int>, pub readonly sea: Grid<Bool> }
  claim @sea.columns == @levels.columns and @sea.rows == @levels.rows

pub fn Ground.new(take levels: Grid<Int>, take sea: Grid<Bool>) -> Ground {
  require sea.columns == levels.columns, sea.rows == levels.rows

  Ground { levels, sea }
}

pub fn Ground.has(self, spot: Spot) -> Bool { @levels.has(spot) }

pub fn Ground.at(self, spot: Spot) -> Int {
  require @has(spot)

  @levels.at(spot)
}

pub fn Ground.is_land(self, spot: Spot) -> Bool { @has(spot) and not @sea.at(spot) }
pub fn Ground.is_sea(self, spot: Spot) -> Bool { @has(spot) and @sea.at(spot) }
