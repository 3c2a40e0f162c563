// Finds the cell of a place that a plan gives, or says what's wrong with it.
import json { Json }
import ./coordinates { Coordinate, Placement }
import ./grid { Grid, Spot }

// A place as a plan's file gives it, which should be just one of the two pairs.
pub data WrittenPlace {
  x: Int? = none,
  y: Int? = none,
  east: Coordinate? = none,
  north: Coordinate? = none,
}

pub WrittenPlace is Json { null_is_none = false }

// The map that places have to be on. Only a survey grid has a placement.
pub data Extent { columns: Int, rows: Int, placement: Placement? = none }

pub fn Extent.of<T>(grid: Grid<T>, placement: Placement? = none) -> Extent {
  Extent { columns: grid.columns, rows: grid.rows, placement }
}

fn Extent.has(self, spot: Spot) -> Bool { 0 <= spot.x < @columns and 0 <= spot.y < @rows }

pub data BadPlace { name: Text, fault: Fault }

pub type Fault =
  | not_one_pair
  | no_survey
  | off_the_map(Spot, Extent)
  | off_the_survey(east: F64, north: F64, Placement)
  | in_the_sea(Spot)

pub BadPlace is Shown {
  fn text(self) -> LogLine {
    match @fault {
      :not_one_pair => "{@name} needs either x and y, or east and north"
      :no_survey => "{@name} needs x and y, since only a survey grid has east and north"
      :off_the_map(spot, map) => "{@name} at x {spot.x}, y {spot.y} is off the map, where x is 0 to {map.columns - 1} and y is 0 to {map.rows - 1}"
      :off_the_survey(east, north, map) => "{@name} at east {east}, north {north} is off the map, where east is {map.east.low_edge()} to under {map.east.high_edge()} and north is {map.north.low_edge()} to under {map.north.high_edge()}"
      :in_the_sea(spot) => "{@name} at x {spot.x}, y {spot.y} is in the sea"
    }
  }
}

// What a refusal calls a vent's `to`.
pub fn far_end_of(name: Str) -> Text { "{name} (far end)" }

// The place's own cell. `name` is what a refusal calls it.
pub fn WrittenPlace.locate(self, name: Str, extent: Extent) -> Spot {
  match self {
    WrittenPlace { x: some(x), y: some(y), east: none, north: none } => {
      spot = Spot { x, y }
      if not extent.has(spot) { fail BadPlace { name, fault: :off_the_map(spot, extent) } }
      spot
    }
    WrittenPlace { x: none, y: none, east: some(east), north: some(north) } => {
      map = extent.placement else fail BadPlace { name, fault: :no_survey }
      map.spot_of(east, north) else fail BadPlace { name, fault: :off_the_survey(east, north, map) }
    }
    else => fail BadPlace { name, fault: :not_one_pair }
  }
}
