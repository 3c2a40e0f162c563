// The curator's plan: where the vents and villages are, and what erupts. It's a JSON file.
import json { Json }
import ./area { Area }
import ./coordinates { Coordinate, Placement }
import ./fissure { Fissure }
import ./grid { Grid, Spot }
import ./heights { Height }
import ./terrain { Terrain }
import ./units { CubicMeters, Meters, Radius, Spread, Weight }

pub type Name = Text where not it.is_blank(), "can't be blank"

// A trial picks one vent and one size, each in proportion to its weight. The ground then opens
// anywhere within the vent's spread, which for a fissure is measured from any one of its cells.
pub data Vent {
  name: Name,
  x: Int,
  y: Int,
  to: Spot? = none,  // A fissure's far end.
  weight: Weight = 1.0,
  spread_meters: Spread = 0.0,
}

pub data Eruption { cubic_meters: CubicMeters, weight: Weight = 1.0 }
pub data Village { name: Name, x: Int, y: Int, radius_meters: Radius = 0.0 }

pub type Vents<V> = List<V> where not it.is_empty(), "needs at least one vent"
pub type Eruptions = List<Eruption> where not it.is_empty(), "needs at least one size"

const default_title = "Where the Lava Goes"
const default_lobe_meters = 2.0
const default_tongue_meters = 400.0

pub data Plan {
  title: Name = default_title,
  cell_meters: Meters,
  sea_meters: Height? = none,                 // Without this, there's no sea.
  lobe_meters: Meters = default_lobe_meters,  // The thickness of a whole lobe.
  // How far a tongue runs, on average, before it crusts over.
  tongue_meters: Meters = default_tongue_meters,
  vents: Vents<Vent>,
  eruptions: Eruptions,
  villages: List<Village> = [],
}

pub Plan is Json

// A plan as its file may give it, which may rely on a survey grid's cell size and coordinates.
data WrittenPlan {
  title: Name = default_title,
  cell_meters: Meters? = none,
  sea_meters: Height? = none,
  lobe_meters: Meters = default_lobe_meters,
  tongue_meters: Meters = default_tongue_meters,
  vents: Vents<WrittenVent>,
  eruptions: Eruptions,
  villages: List<WrittenVillage> = [],
}

data WrittenVent {
  name: Name,
  x: Int? = none,
  y: Int? = none,
  east: Coordinate? = none,
  north: Coordinate? = none,
  to: WrittenEnd? = none,
  weight: Weight = 1.0,
  spread_meters: Spread = 0.0,
}

data WrittenEnd {
  x: Int? = none,
  y: Int? = none,
  east: Coordinate? = none,
  north: Coordinate? = none,
}

data WrittenVillage {
  name: Name,
  x: Int? = none,
  y: Int? = none,
  east: Coordinate? = none,
  north: Coordinate? = none,
  radius_meters: Radius = 0.0,
}

WrittenPlan is Json { null_is_none = false }
WrittenVent is Json { null_is_none = false }
WrittenEnd is Json { null_is_none = false }
WrittenVillage is Json { null_is_none = false }

pub fn Vent.spot(self) -> Spot { Spot { x: @x, y: @y } }
pub fn Vent.fissure(self) -> Fissure? { Fissure.between(@spot(), try @to) }
pub fn Village.spot(self) -> Spot { Spot { x: @x, y: @y } }
pub fn Village.has_radius(self) -> Bool { @radius_meters > 0.0 }

// Whether a cell is the vent's own, or one of its fissure's.
pub spec fn Vent.has_cell(self, cell: Spot) -> Bool {
  own = Spot { x: @x, y: @y }
  fissure.is_between(cell, own, @to else own)
}

// Whether a cell is within the spread of one of the vent's cells.
pub spec fn Vent.reaches(self, cell: Spot, cell_meters: Meters) -> Bool {
  any center: Spot {
    @has_cell(center) and Area(center, @spread_meters, cell_meters).covers(cell)
  }
}

pub fn Plan.has_sea(self) -> Bool { @sea_meters is not none }

pub fn Plan.area_of(self, village: Village) -> Area {
  claim result.center == Spot { x: village.x, y: village.y }

  Area(village.spot(), village.radius_meters, @cell_meters)
}

pub fn Eruption.liters(self) -> Int { whole_liters(@cubic_meters) }

// The volume of a layer this thick on one cell.
pub fn Plan.liters_in(self, meters: F64) -> Int {
  whole_liters(meters * @cell_meters * @cell_meters)
}

// The thickness of this volume on one cell.
pub fn Plan.meters_of(self, liters: F64) -> F64 { liters / (1000.0 * @cell_meters * @cell_meters) }

fn whole_liters(cubic_meters: F64) -> Int {
  (cubic_meters * 1000.0).round().to_int() else panic("the plan's ranges keep volumes in an Int")
}

pub data OffTheMap { name: Text, spot: Spot, columns: Int, rows: Int }

pub OffTheMap is Shown {
  fn text(self) -> LogLine {
    "{@name} at x {@spot.x}, y {@spot.y} is off the map, where x is 0 to {@columns - 1} and y is 0 to {@rows - 1}"
  }
}

pub type BadPlace =
  | not_one_pair(name: Text)
  | no_survey(name: Text)
  | off_the_survey(name: Text, east: F64, north: F64, placement: Placement)

pub BadPlace is Shown {
  fn text(self) -> LogLine {
    match self {
      :not_one_pair(name) => "{name} needs either x and y, or east and north"
      :no_survey(name) => "{name} needs x and y, since only a survey grid has east and north"
      :off_the_survey(name, east, north, map) => "{name} at east {east}, north {north} is off the map, where east is {map.east.low_edge()} to under {map.east.high_edge()} and north is {map.north.low_edge()} to under {map.north.high_edge()}"
    }
  }
}

pub type BadCellSize = absent | differs(plan: F64, grid: F64)

pub BadCellSize is Shown {
  fn text(self) -> LogLine {
    match self {
      :absent => "cell_meters is needed, unless the heights are a survey grid"
      :differs(plan, grid) => "cell_meters is {plan}, but the grid's cellsize is {grid}"
    }
  }
}

fn settle_cell_meters(written: Meters?, placement: Placement?) -> Meters {
  surveyed = placement?.cell_meters() else return written else fail BadCellSize.absent
  if written is some(meters) and meters != surveyed { fail BadCellSize.differs(meters, surveyed) }
  surveyed
}

// Reads a plan for this ground, which has a placement if it's a survey grid.
pub fn parse<T>(text: Str, ground: Grid<T>, placement: Placement? = none) -> Plan {
  written = json.decode_strict<WrittenPlan>(text)
  Plan {
    title: written.title,
    cell_meters: settle_cell_meters(written.cell_meters, placement),
    sea_meters: written.sea_meters,
    lobe_meters: written.lobe_meters,
    tongue_meters: written.tongue_meters,
    vents: written.vents.map(vent => {
      spot = locate(vent.name, (vent.x, vent.y, vent.east, vent.north), ground, placement)
      Vent {
        name: vent.name,
        x: spot.x,
        y: spot.y,
        to: vent.to.map(end => {
          locate(far_end_of(vent.name), (end.x, end.y, end.east, end.north), ground, placement)
        }),
        weight: vent.weight,
        spread_meters: vent.spread_meters,
      }
    }),
    eruptions: written.eruptions,
    villages: written.villages.map(village => {
      spot =
        locate(village.name, (village.x, village.y, village.east, village.north), ground, placement)
      Village { name: village.name, x: spot.x, y: spot.y, radius_meters: village.radius_meters }
    }),
  }
}

// What a refusal calls a vent's `to`.
fn far_end_of(name: Str) -> Text { "{name} (far end)" }

// Finds a place's own cell, from whichever of x, y, east and north it gives.
fn locate<T>(
  name: Str,
  given: (Int?, Int?, Coordinate?, Coordinate?),
  ground: Grid<T>,
  placement: Placement?,
) -> Spot {
  match given {
    (some(x), some(y), none, none) => {
      spot = Spot { x, y }
      if not ground.has(spot) {
        fail OffTheMap { name, spot, columns: ground.columns, rows: ground.rows }
      }

      spot
    }
    (none, none, some(east), some(north)) => {
      map = placement else fail BadPlace.no_survey(name)
      map.spot_of(east, north) else fail BadPlace.off_the_survey(name, east, north, map)
    }
    else => fail BadPlace.not_one_pair(name)
  }
}

pub data InTheSea { name: Text, spot: Spot }

pub InTheSea is Shown {
  fn text(self) -> LogLine { "{@name} at x {@spot.x}, y {@spot.y} is in the sea" }
}

// `terrain` is the ground that the plan was read for.
pub fn Plan.check_on_land(self, terrain: Terrain) {
  claim succeeds
    == (@vents.all(vent => not terrain.is_sea(vent.spot()))
      and @vents.all(vent => not (vent.to is some(end) and terrain.is_sea(end)))
      and @villages.all(village => not terrain.is_sea(village.spot())))

  for vent in @vents {
    if terrain.is_sea(vent.spot()) { fail InTheSea { name: vent.name, spot: vent.spot() } }
    if vent.to is some(end) and terrain.is_sea(end) {
      fail InTheSea { name: far_end_of(vent.name), spot: end }
    }
  }

  for village in @villages {
    if terrain.is_sea(village.spot()) { fail InTheSea { name: village.name, spot: village.spot() } }
  }
}

pub fn format(plan: Plan) -> Text { json.pretty(json.encode(plan)) + "\n" }
