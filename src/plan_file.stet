// Reads and writes a plan's file, which is JSON.
import json { Json }
import ./coordinates { Coordinate, Placement }
import ./grid { Grid, Spot }
import ./heights { Height }
import ./plan { Eruptions, Name, Plan, Vent, Vents, Village, far_end_of }
import ./units { Meters, Radius, Spread, Weight }

// A plan as its file may give it, which may rely on a survey grid's cell size and coordinates.
data WrittenPlan {
  title: Name = plan.default_title,
  cell_meters: Meters? = none,
  sea_meters: Height? = none,
  lobe_meters: Meters = plan.default_lobe_meters,
  tongue_meters: Meters = plan.default_tongue_meters,
  vents: Vents<WrittenVent>,
  eruptions: Eruptions,
  villages: List<WrittenVillage> = [],
}

data WrittenVent {
  name: Name,
  x: Int? = none,
  y: Int? = none,
  east: Coordinate? = none,
  north: Coordinate? = none,
  to: WrittenEnd? = none,
  weight: Weight = 1.0,
  spread_meters: Spread = 0.0,
}

data WrittenEnd {
  x: Int? = none,
  y: Int? = none,
  east: Coordinate? = none,
  north: Coordinate? = none,
}

data WrittenVillage {
  name: Name,
  x: Int? = none,
  y: Int? = none,
  east: Coordinate? = none,
  north: Coordinate? = none,
  radius_meters: Radius = 0.0,
}

WrittenPlan is Json { null_is_none = false }
WrittenVent is Json { null_is_none = false }
WrittenEnd is Json { null_is_none = false }
WrittenVillage is Json { null_is_none = false }

pub data OffTheMap { name: Text, spot: Spot, columns: Int, rows: Int }

pub OffTheMap is Shown {
  fn text(self) -> LogLine {
    "{@name} at x {@spot.x}, y {@spot.y} is off the map, where x is 0 to {@columns - 1} and y is 0 to {@rows - 1}"
  }
}

pub type BadPlace =
  | not_one_pair(name: Text)
  | no_survey(name: Text)
  | off_the_survey(name: Text, east: F64, north: F64, placement: Placement)

pub BadPlace is Shown {
  fn text(self) -> LogLine {
    match self {
      :not_one_pair(name) => "{name} needs either x and y, or east and north"
      :no_survey(name) => "{name} needs x and y, since only a survey grid has east and north"
      :off_the_survey(name, east, north, map) => "{name} at east {east}, north {north} is off the map, where east is {map.east.low_edge()} to under {map.east.high_edge()} and north is {map.north.low_edge()} to under {map.north.high_edge()}"
    }
  }
}

pub type BadCellSize = absent | differs(plan: F64, grid: F64)

pub BadCellSize is Shown {
  fn text(self) -> LogLine {
    match self {
      :absent => "cell_meters is needed, unless the heights are a survey grid"
      :differs(plan, grid) => "cell_meters is {plan}, but the grid's cellsize is {grid}"
    }
  }
}

fn settle_cell_meters(written: Meters?, placement: Placement?) -> Meters {
  surveyed = placement?.cell_meters() else return written else fail BadCellSize.absent
  if written is some(meters) and meters != surveyed { fail BadCellSize.differs(meters, surveyed) }
  surveyed
}

// Reads a plan for this ground, which has a placement if it's a survey grid.
pub fn parse<T>(text: Str, ground: Grid<T>, placement: Placement? = none) -> Plan {
  written = json.decode_strict<WrittenPlan>(text)
  Plan {
    title: written.title,
    cell_meters: settle_cell_meters(written.cell_meters, placement),
    sea_meters: written.sea_meters,
    lobe_meters: written.lobe_meters,
    tongue_meters: written.tongue_meters,
    vents: written.vents.map(vent => {
      spot = locate(vent.name, (vent.x, vent.y, vent.east, vent.north), ground, placement)
      Vent {
        name: vent.name,
        spot,
        to: vent.to.map(end => {
          locate(far_end_of(vent.name), (end.x, end.y, end.east, end.north), ground, placement)
        }),
        weight: vent.weight,
        spread_meters: vent.spread_meters,
      }
    }),
    eruptions: written.eruptions,
    villages: written.villages.map(village => {
      spot =
        locate(village.name, (village.x, village.y, village.east, village.north), ground, placement)
      Village { name: village.name, spot, radius_meters: village.radius_meters }
    }),
  }
}

// Finds a place's own cell, from whichever of x, y, east and north it gives.
fn locate<T>(
  name: Str,
  given: (Int?, Int?, Coordinate?, Coordinate?),
  ground: Grid<T>,
  placement: Placement?,
) -> Spot {
  match given {
    (some(x), some(y), none, none) => {
      spot = Spot { x, y }
      if not ground.has(spot) {
        fail OffTheMap { name, spot, columns: ground.columns, rows: ground.rows }
      }

      spot
    }
    (none, none, some(east), some(north)) => {
      map = placement else fail BadPlace.no_survey(name)
      map.spot_of(east, north) else fail BadPlace.off_the_survey(name, east, north, map)
    }
    else => fail BadPlace.not_one_pair(name)
  }
}

fn write_vent(vent: Vent) -> WrittenVent {
  WrittenVent {
    name: vent.name,
    x: vent.spot.x,
    y: vent.spot.y,
    to: vent.to.map(end => WrittenEnd { x: end.x, y: end.y }),
    weight: vent.weight,
    spread_meters: vent.spread_meters,
  }
}

fn write_village(village: Village) -> WrittenVillage {
  WrittenVillage {
    name: village.name,
    x: village.spot.x,
    y: village.spot.y,
    radius_meters: village.radius_meters,
  }
}

pub fn format(plan: Plan) -> Text {
  written = WrittenPlan {
    title: plan.title,
    cell_meters: plan.cell_meters,
    sea_meters: plan.sea_meters,
    lobe_meters: plan.lobe_meters,
    tongue_meters: plan.tongue_meters,
    vents: plan.vents.map(vent => write_vent(vent)),
    eruptions: plan.eruptions,
    villages: plan.villages.map(village => write_village(village)),
  }

  json.pretty(json.encode(written)) + "\n"
}
