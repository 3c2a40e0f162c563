// Grounds, plans, lengths and flows for other modules' tests.
import ./field { Field }
import ./grid { Grid, Spot }
import ./ground { Ground }
import ./heights { Height }
import ./plan { Eruption, Plan, Vent, Village }
import ./terrain { Terrain }
import ./trial { Trial }

pub fn dry(levels: Grid<Int>) -> Frozen<Ground> {
  Frozen.of(Ground(levels, levels.map(_ => false)))
}

// Each cell at level 0 is sea.
pub fn coast(levels: Grid<Int>) -> Frozen<Ground> {
  Frozen.of(Ground(levels, levels.map(level => level == 0)))
}

// Land whose heights are whole meters.
pub fn land(columns: Int, rows: Int, meters: fn(Spot) -> Int) -> Terrain {
  Terrain(
    Grid.filled_by(columns, rows, spot => Height.of(F64(meters(spot))) else panic("it's in range"))
  )
}

// Two valleys run south, on either side of a high ridge at x = 10. A vent is at the head of each.
pub fn two_valleys() -> Terrain {
  land(21, 30, spot => 10 * ((spot.x - 10).abs() - 5).abs() - 3 * spot.y)
}

pub fn valley_plan() -> Plan {
  Plan {
    cell_meters: 10.0,
    tongue_meters: 100.0,
    vents: [
      Vent { name: "West", spot: Spot { x: 5, y: 2 }, weight: 3.0 },
      Vent { name: "East", spot: Spot { x: 15, y: 2 } },
    ],
    eruptions: [Eruption { cubic_meters: 1234.567 }, Eruption { cubic_meters: 20_000.0 }],
    villages: [
      Village { name: "Ridge", spot: Spot { x: 10, y: 8 } },
      Village { name: "West valley", spot: Spot { x: 5, y: 14 } },
      Village { name: "East valley", spot: Spot { x: 15, y: 14 } },
    ],
  }
}

// These share cells, and some reach over the map's edge.
pub fn wide_villages() -> List<Village> {
  [
    Village { name: "Both valleys", spot: Spot { x: 10, y: 8 }, radius_meters: 50.0 },
    Village { name: "Hillside", spot: Spot { x: 7, y: 9 }, radius_meters: 15.0 },
    Village { name: "Corner", spot: Spot { x: 20, y: 29 }, radius_meters: 64.0 },
    Village { name: "County", spot: Spot { x: 0, y: 0 }, radius_meters: 10_000.0 },
  ]
}

// A number with this many decimal places, which goes through text as it does in a file.
pub fn decimal(digits: Int, places: Int) -> F64 {
  "{digits}e-{places}".to_float() else panic("it's a number")
}

// A seed's first trials, each run on a new field.
pub fn trials(terrain: Terrain, plan: Plan, seed: Int, count: Int) -> List<(Trial, Field)> {
  List.filled_by(count, number => {
    var field = trial.bare_field(terrain, plan)
    chosen = trial.run_trial(edit field, plan, seed, number)
    (chosen, field)
  })
}

pub fn flows(terrain: Terrain, plan: Plan, seed: Int, count: Int) -> List<Field> {
  trials(terrain, plan, seed, count).map(((_, flow)) => flow)
}
