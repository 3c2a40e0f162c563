import ./heights
import ./plan { Eruption, Vent }
import ./sample { two_valleys, valley_plan, wide_villages }
import ./simulation { run }

type Few = Int where 1 <= it <= 9

test "a radius changes no cell's count and no total" (seed: Int, trials: Few) {
  points = wide_villages().map(village => Village { ..village, radius_meters: 0.0 })
  narrow = run(two_valleys(), Plan { ..valley_plan(), villages: points }, seed, trials, 1)
  wide = run(two_valleys(), Plan { ..valley_plan(), villages: wide_villages() }, seed, trials, 1)
  expect Tally { ..wide, villages: narrow.villages } == narrow
}

test "a village over two pits is buried in every trial, though each pit is in only half" {
  plan = Plan {
    cell_meters: 10.0,
    vents: [
      Vent { name: "West", spot: Spot { x: 1, y: 1 } },
      Vent { name: "East", spot: Spot { x: 3, y: 1 } },
    ],
    eruptions: [Eruption { cubic_meters: 1000.0 }],
    villages: [Village { name: "Between", spot: Spot { x: 2, y: 1 }, radius_meters: 10.0 }],
  }

  tally =
    run(Terrain(heights.parse("99 99 99 99 99\n99 0 99 0 99\n99 99 99 99 99")), plan, 1, 1000, 3)
  expect tally.villages[0].burials == 1000
  expect plan.vents.all(vent => 450 < tally.burials.at(vent.spot) < 550)
}
