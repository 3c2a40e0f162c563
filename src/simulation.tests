import ./grid { Grid }
import ./heights
import ./model
import ./plan { Eruption, Vent }
import ./sample { two_valleys, valley_plan, wide_villages }
import ./tally { Exposure }

type Few = Int where 1 <= it <= 9

test "a tally matches trials that are each run on a new field" (
  seed: Int,
  trials: Few,
  workers: Few,
) {
  var plan = valley_plan()
  plan.sea_meters = each(none, -60.0)  // This floods the mouth of each valley.
  ground = Terrain(two_valleys().heights, plan.sea_meters)
  plan.villages += wide_villages()
  flows = sample.flows(ground, plan, seed, trials)
  tally = run(ground, plan, seed, trials, workers)
  expect tally.trials == trials
  expect tally.burials
    == Grid.filled_by(21, 30, spot => flows.count(flow => flow.lava.at(spot) > 0))
  expect tally.on_land == flows.sum(flow => flow.lava.cells.sum())
  expect tally.in_sea == flows.sum(flow => flow.in_sea)
  expect tally.off_map == flows.sum(flow => flow.off_map)
  for index, village in plan.villages {
    hits = flows.filter(flow => model.deepest(flow, village, 10.0) > 0)
    expect tally.villages[index] == Exposure {
      burials: hits.size,
      burials_by_vent: plan.vents.map(vent => hits.count(flow => flow.vent == vent.spot)),
      liters: hits.sum(flow => model.deepest(flow, village, 10.0)),
    }
  }
}

test "valleys are buried again and again, by their own vents, and the ridge is spared" {
  tally = run(two_valleys(), valley_plan(), 1, 400, 3)
  [ridge, west, east] = tally.villages.map(village => village.burials_by_vent) else panic("three")
  expect ridge == [0, 0] and west[1] == 0 and east[0] == 0
  expect west[0] > 2 * east[1] and east[1] > 20
  expect 270 < tally.burials.at(Spot { x: 5, y: 2 }) < 330
  expect tally.off_map > 0
}

test "the total is the sum of the sizes that were asked for" {
  plan = Plan { ..valley_plan(), eruptions: [Eruption { cubic_meters: 1234.567 }] }
  expect run(two_valleys(), plan, 1, 10, 2).erupted == 12_345_670
}

test "another seed gives other flows" {
  expect run(two_valleys(), valley_plan(), 1, 5, 1) != run(two_valleys(), valley_plan(), 2, 5, 1)
}

test "a fissure across a channel opens evenly on its land, and keeps its whole weight" {
  // No spread here reaches another cell.
  rift = Vent {
    name: "Rift",
    spot: Spot { x: 0, y: 0 },
    to: Spot { x: 5, y: 0 },
    spread_meters: each(0.0, 9.0),
  }

  plan = Plan {
    cell_meters: 10.0,
    sea_meters: 0.0,
    vents: [rift, Vent { name: "Maw", spot: Spot { x: 6, y: 0 } }],
    eruptions: [Eruption { cubic_meters: 200.0 }],
  }

  counts = run(Terrain(heights.parse("9 9 0 0 0 9 9"), 0.0), plan, 1, 6000, 2).burials.cells
  expect counts[2..5] == [0, 0, 0] and counts.sum() == 6000
  expect [0, 1, 5].all(x => 900 < counts[x] < 1100)
}

test "a fissure's trials are the same from either end, and on any number of cores" (
  seed: Int,
  workers: Few,
) {
  rift = Vent {
    name: "Rift",
    spot: Spot { x: 3, y: 2 },
    to: Spot { x: 17, y: 9 },
    spread_meters: 20.0,
  }

  swapped = Vent { ..rift, spot: Spot { x: 17, y: 9 }, to: rift.spot }
  expect run(two_valleys(), Plan { ..valley_plan(), vents: [rift] }, seed, 9, 1)
    == run(two_valleys(), Plan { ..valley_plan(), vents: [swapped] }, seed, 9, workers)
}

test "a flow that meets the edge runs over it, and spares a village further along it" {
  // The slope falls to the south-east, so the lava's way leads over the east edge at y = 20.
  ground = sample.land(each(100, 61), 100, spot => 3000 - 14 * (spot.x + spot.y))
  plan = Plan {
    cell_meters: 50.0,
    vents: [Vent { name: "Maw", spot: Spot { x: 50, y: 10 } }],
    eruptions: [Eruption { cubic_meters: 5e6 }],
  }

  burials = run(ground, plan, 1, 100, 1).burials
  expect burials.at(Spot { x: 60, y: 20 }) > 50
  expect burials.at(Spot { x: 60, y: 45 }) == 0
}
