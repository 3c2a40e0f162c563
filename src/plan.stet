// The curator's plan: where the vents and villages are, and what erupts.
import ./area { Area }
import ./fissure { Fissure }
import ./grid { Spot }
import ./heights { Height }
import ./place { BadPlace, far_end_of }
import ./terrain { Terrain }
import ./units { CubicMeters, Meters, Radius, Spread, Weight }

pub type Name = Text where not it.is_blank(), "can't be blank"

// A trial picks one vent and one size, each in proportion to its weight. The ground then opens
// anywhere within the vent's spread, which for a fissure is measured from any one of its cells.
pub data Vent {
  name: Name,
  spot: Spot,
  to: Spot? = none,  // A fissure's far end.
  weight: Weight = 1.0,
  spread_meters: Spread = 0.0,
}

pub data Eruption { cubic_meters: CubicMeters, weight: Weight = 1.0 }
pub data Village { name: Name, spot: Spot, radius_meters: Radius = 0.0 }

pub type Vents<V> = List<V> where not it.is_empty(), "needs at least one vent"
pub type Eruptions = List<Eruption> where not it.is_empty(), "needs at least one size"

pub const default_title = "Where the Lava Goes"
pub const default_lobe_meters = 2.0
pub const default_tongue_meters = 400.0

pub data Plan {
  title: Name = default_title,
  cell_meters: Meters,
  sea_meters: Height? = none,                 // Without this, there's no sea.
  lobe_meters: Meters = default_lobe_meters,  // The thickness of a whole lobe.
  // How far a tongue runs, on average, before it crusts over.
  tongue_meters: Meters = default_tongue_meters,
  vents: Vents<Vent>,
  eruptions: Eruptions,
  villages: List<Village> = [],
}

pub fn Vent.fissure(self) -> Fissure? { Fissure.between(@spot, try @to) }
pub fn Village.has_radius(self) -> Bool { @radius_meters > 0.0 }

// Whether a cell is the vent's own, or one of its fissure's.
pub spec fn Vent.has_cell(self, cell: Spot) -> Bool {
  fissure.is_between(cell, @spot, @to else @spot)
}

// Whether a cell is within the spread of one of the vent's cells.
pub spec fn Vent.reaches(self, cell: Spot, cell_meters: Meters) -> Bool {
  any center: Spot {
    @has_cell(center) and Area(center, @spread_meters, cell_meters).covers(cell)
  }
}

pub fn Plan.has_sea(self) -> Bool { @sea_meters is not none }

pub fn Plan.area_of(self, village: Village) -> Area {
  claim result.center == village.spot

  Area(village.spot, village.radius_meters, @cell_meters)
}

pub fn Eruption.liters(self) -> Int { whole_liters(@cubic_meters) }

// The volume of a layer this thick on one cell.
pub fn Plan.liters_in(self, meters: F64) -> Int {
  whole_liters(meters * @cell_meters * @cell_meters)
}

// The thickness of this volume on one cell.
pub fn Plan.meters_of(self, liters: F64) -> F64 { liters / (1000.0 * @cell_meters * @cell_meters) }

fn whole_liters(cubic_meters: F64) -> Int {
  (cubic_meters * 1000.0).round().to_int() else panic("the plan's ranges keep volumes in an Int")
}

// `terrain` is the ground that the plan was read for.
pub fn Plan.check_on_land(self, terrain: Terrain) {
  claim succeeds
    == (@vents.all(vent => not terrain.is_sea(vent.spot))
      and @vents.all(vent => not (vent.to is some(end) and terrain.is_sea(end)))
      and @villages.all(village => not terrain.is_sea(village.spot)))

  for vent in @vents {
    if terrain.is_sea(vent.spot) {
      fail BadPlace { name: vent.name, fault: :in_the_sea(vent.spot) }
    }

    if vent.to is some(end) and terrain.is_sea(end) {
      fail BadPlace { name: far_end_of(vent.name), fault: :in_the_sea(end) }
    }
  }

  for village in @villages {
    if terrain.is_sea(village.spot) {
      fail BadPlace { name: village.name, fault: :in_the_sea(village.spot) }
    }
  }
}
