// Reads and writes a plan's file, which is JSON.
import json { Json }
import ./coordinates { Coordinate, Placement }
import ./heights { Height }
import ./place { Extent, WrittenPlace, far_end_of }
import ./plan { Eruptions, Name, Plan, Vent, Vents, Village }
import ./units { Meters, Radius, Spread, Weight }

// A plan as its file may give it, which may rely on a survey grid's cell size and coordinates.
data WrittenPlan {
  title: Name = plan.default_title,
  cell_meters: Meters? = none,
  sea_meters: Height? = none,
  lobe_meters: Meters = plan.default_lobe_meters,
  tongue_meters: Meters = plan.default_tongue_meters,
  vents: Vents<WrittenVent>,
  eruptions: Eruptions,
  villages: List<WrittenVillage> = [],
}

// A vent and a village spell out a WrittenPlace's fields. A `format.Flat` would read them last, and
// a file with two mistakes should be refused for the first.
data WrittenVent {
  name: Name,
  x: Int? = none,
  y: Int? = none,
  east: Coordinate? = none,
  north: Coordinate? = none,
  to: WrittenPlace? = none,
  weight: Weight = 1.0,
  spread_meters: Spread = 0.0,
}

data WrittenVillage {
  name: Name,
  x: Int? = none,
  y: Int? = none,
  east: Coordinate? = none,
  north: Coordinate? = none,
  radius_meters: Radius = 0.0,
}

WrittenPlan is Json { null_is_none = false }
WrittenVent is Json { null_is_none = false }
WrittenVillage is Json { null_is_none = false }

pub type BadCellSize = absent | differs(plan: F64, grid: F64)

pub BadCellSize is Shown {
  fn text(self) -> LogLine {
    match self {
      :absent => "cell_meters is needed, unless the heights are a survey grid"
      :differs(plan, grid) => "cell_meters is {plan}, but the grid's cellsize is {grid}"
    }
  }
}

fn settle_cell_meters(written: Meters?, placement: Placement?) -> Meters {
  surveyed = placement?.cell_meters() else return written else fail BadCellSize.absent
  if written is some(meters) and meters != surveyed { fail BadCellSize.differs(meters, surveyed) }
  surveyed
}

fn WrittenVent.locate(self, extent: Extent) -> Vent {
  place = WrittenPlace { x: @x, y: @y, east: @east, north: @north }
  Vent {
    name: @name,
    spot: place.locate(@name, extent),
    to: @to.map(end => end.locate(far_end_of(@name), extent)),
    weight: @weight,
    spread_meters: @spread_meters,
  }
}

fn WrittenVillage.locate(self, extent: Extent) -> Village {
  place = WrittenPlace { x: @x, y: @y, east: @east, north: @north }
  Village { name: @name, spot: place.locate(@name, extent), radius_meters: @radius_meters }
}

pub fn parse(text: Str, extent: Extent) -> Plan {
  written = json.decode_strict<WrittenPlan>(text)
  Plan {
    title: written.title,
    cell_meters: settle_cell_meters(written.cell_meters, extent.placement),
    sea_meters: written.sea_meters,
    lobe_meters: written.lobe_meters,
    tongue_meters: written.tongue_meters,
    vents: written.vents.map(vent => vent.locate(extent)),
    eruptions: written.eruptions,
    villages: written.villages.map(village => village.locate(extent)),
  }
}

fn WrittenVent.of(vent: Vent) -> WrittenVent {
  WrittenVent {
    name: vent.name,
    x: vent.spot.x,
    y: vent.spot.y,
    to: vent.to.map(end => WrittenPlace { x: end.x, y: end.y }),
    weight: vent.weight,
    spread_meters: vent.spread_meters,
  }
}

fn WrittenVillage.of(village: Village) -> WrittenVillage {
  WrittenVillage {
    name: village.name,
    x: village.spot.x,
    y: village.spot.y,
    radius_meters: village.radius_meters,
  }
}

pub fn format(plan: Plan) -> Text {
  written = WrittenPlan {
    title: plan.title,
    cell_meters: plan.cell_meters,
    sea_meters: plan.sea_meters,
    lobe_meters: plan.lobe_meters,
    tongue_meters: plan.tongue_meters,
    vents: plan.vents.map(vent => WrittenVent.of(vent)),
    eruptions: plan.eruptions,
    villages: plan.villages.map(village => WrittenVillage.of(village)),
  }

  json.pretty(json.encode(written)) + "\n"
}
