import ./plan { Eruption, Village }

fn height(meters: Int) -> Height { Height.of(F64(meters)) else panic("it's in range") }

// Two valleys run south, on either side of a high ridge at x = 10. A vent is at the head of each.
fn two_valleys() -> Grid<Height> {
  Grid.filled_by(21, 30, spot => height(10 * ((spot.x - 10).abs() - 5).abs() - 3 * spot.y))
}

fn valley_plan() -> Plan {
  Plan {
    cell_meters: 10.0,
    tongue_meters: 100.0,
    vents: [Vent { name: "West", x: 5, y: 2, weight: 3.0 }, Vent { name: "East", x: 15, y: 2 }],
    eruptions: [Eruption { cubic_meters: 1234.567 }, Eruption { cubic_meters: 20_000.0 }],
    villages: [
      Village { name: "Ridge", x: 10, y: 8 },
      Village { name: "West valley", x: 5, y: 14 },
      Village { name: "East valley", x: 15, y: 14 },
    ],
  }
}

type Few = Int where 1 <= it <= 9

test "a survey matches trials that are each run on a new field" (
  seed: Int,
  trials: Few,
  workers: Few,
) {
  ground = two_valleys()
  plan = valley_plan()
  flows = List.filled_by(trials, number => {
    var field = bare_field(ground, plan)
    _ = run_trial(edit field, plan, seed, number)
    field
  })

  survey = run(ground, plan, seed, trials, workers)
  expect survey.trials == trials
  expect survey.burials
    == Grid.filled_by(21, 30, spot => flows.count(flow => flow.lava.at(spot) > 0))
  expect survey.on_map == flows.sum(flow => flow.lava.cells.sum())
  expect survey.off_map == flows.sum(flow => flow.off_map)
  for index, village in plan.villages {
    hits = flows.filter(flow => flow.lava.at(village.spot()) > 0)
    expect survey.villages[index] == Exposure {
      burials_by_vent: plan.vents.map(vent => hits.count(flow => flow.vent == vent.spot())),
      liters: hits.sum(flow => flow.lava.at(village.spot())),
    }
  }
}

test "valleys are buried again and again, by their own vents, and the ridge is spared" {
  survey = run(two_valleys(), valley_plan(), 1, 400, 3)
  [ridge, west, east] = survey.villages.map(village => village.burials_by_vent) else panic("three")
  expect ridge == [0, 0] and west[1] == 0 and east[0] == 0
  expect west[0] > 2 * east[1] and east[1] > 20
  expect 270 < survey.burials.at(Spot { x: 5, y: 2 }) < 330
  expect survey.off_map > 0
}

test "the total is the sum of the sizes that were asked for" {
  plan = Plan { ..valley_plan(), eruptions: [Eruption { cubic_meters: 1234.567 }] }
  expect run(two_valleys(), plan, 1, 10, 2).erupted == 12_345_670
}

test "another seed gives other flows" {
  expect run(two_valleys(), valley_plan(), 1, 5, 1) != run(two_valleys(), valley_plan(), 2, 5, 1)
}

test "a vent opens anywhere in its spread that's on the map" {
  var rng = random.new(1)
  vent = Vent { name: "Fissure", x: 0, y: 1, spread_meters: 20.0 }
  openings = List.filled_by(200, _ => choose_opening(Grid.filled(9, 9, 0), vent, 10.0, edit rng))
  expect Set.of(openings.map(spot => (spot.x, spot.y)))
    == Set.of([(0, 0), (1, 0), (0, 1), (1, 1), (2, 1), (0, 2), (1, 2), (0, 3)])
}
