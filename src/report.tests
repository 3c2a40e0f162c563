import ./grid { Spot }
import ./heights
import ./model
import ./plan { Eruption, Vent }
import ./sample
import ./simulation
import ./terrain { Terrain }
import ./units { Radius }

test "a share is rounded, but never to all or nothing" {
  expect [0, 1, 5, 1234, 6665, 9994, 9999, 10_000].map(part => percent(part, 10_000))
    == ["0%", "<0.1%", "0.1%", "12.3%", "66.7%", "99.9%", ">99.9%", "100%"]
}

test "a volume is printed to the liter" {
  expect cubic_meters(7) == "0.007 m³"
  expect cubic_meters(i128(10.pow(18)) * 10_000 + 50) == "10,000,000,000,000,000,000.050 m³"
}

test "villages are ranked by burials, and ties share a rank" {
  // Each eruption is one lobe, which stays on its vent.
  plan = Plan {
    cell_meters: 10.0,
    vents: [
      Vent { name: "Rare", spot: Spot { x: 0, y: 0 } },
      Vent { name: "Busy", spot: Spot { x: 2, y: 0 }, weight: 9.0 },
    ],
    eruptions: [Eruption { cubic_meters: 150.0 }],
    villages: [
      Village { name: "Safe", spot: Spot { x: 1, y: 0 } },
      Village { name: "Twin B", spot: Spot { x: 2, y: 0 } },
      Village { name: "Edge", spot: Spot { x: 0, y: 0 } },
      Village { name: "Twin A", spot: Spot { x: 2, y: 0 } },
    ],
  }

  rows = standings(plan, simulation.run(Terrain(heights.parse("0 0 0")), plan, 1, 100, 1))
  expect rows.map(row => "{row.rank} {row.village.name} {row.depth()}")
    == ["1 Twin B 1.5 m", "1 Twin A 1.5 m", "3 Edge 1.5 m", "4 Safe -"]
  expect rows.map(row => row.harm?.worst_vent else "-") == ["Busy", "Busy", "Rare", "-"]
  expect rows[0].burials + rows[2].burials == 100
}

type Side = Int where 0 <= it <= 2
type Reach = Int where 0 <= it <= 30
type Few = Int where 1 <= it <= 8

// So few trials on so few cells make many ties, of villages and of vents.
test "each row of the table is what the trials did to that village" (
  places: List<(Side, Side, Reach)>,
  trials: Few,
  seed: Int,
) {
  ground = Terrain(heights.parse("9 9 9 30\n6 5 6 30\n3 2 1 30"))
  plan = Plan {
    cell_meters: 10.0,
    vents: [
      Vent { name: "West", spot: Spot { x: 0, y: 0 } },
      Vent { name: "East", spot: Spot { x: 2, y: 0 } },
    ],
    eruptions: [Eruption { cubic_meters: 150.0 }, Eruption { cubic_meters: 1300.0 }],
    villages: List.filled_by(places.size, i => Village {
      name: "V{i}",
      spot: Spot { x: places[i].0, y: places[i].1 },
      radius_meters: Radius.of(F64(places[i].2)) else panic("it's in range"),
    }),
  }

  flows = sample.flows(ground, plan, seed, trials)
  var expected = List<Text>()
  for burials in reverse 0..=trials {
    rank = expected.size + 1
    for village in plan.villages {
      hits = flows.filter(flow => model.deepest(flow, village, 10.0) > 0)
      if hits.size != burials { continue }
      from_west = hits.count(flow => flow.vent == Spot { x: 0, y: 0 })
      vent = if burials == 0 { "-" } else if 2 * from_west >= burials { "West" } else { "East" }
      meters = F64(hits.sum(flow => model.deepest(flow, village, 10.0))) / F64(burials) / 100_000.0
      depth = if burials == 0 { "-" } else { "{meters.to_fixed(1)} m" }
      expected.push("{rank} {village.name} {burials} {percent(burials, trials)} {depth} {vent}")
    }
  }

  printed = text(plan, simulation.run(ground, plan, seed, trials, 2))
  expect printed.lines()[1..1 + places.size].map(line => line.words().list().join(" ")) == expected
  expect printed.lines().size == if places.is_empty() { 3 } else { places.size + 5 }
}

test "a mean depth keeps its part of a liter" {
  // On the smallest cell, a liter is 0.1 m deep.
  plan = Plan {
    cell_meters: 0.1,
    vents: [Vent { name: "Maw", spot: Spot { x: 0, y: 0 } }],
    eruptions: [Eruption { cubic_meters: 1.0 }],
  }

  depth = harm(plan, tally.Exposure { burials: 10, burials_by_vent: [10], liters: 19 })?.mean_meters
    else 0.0

  expect depth.to_fixed(2) == "0.19"
}

test "a rift that's given as several vents of one name can be where the lava mostly came from" {
  // All four open on the village, and the rift's three erupt twice as often as the summit.
  rift = Vent { name: "Rift", spot: Spot { x: 0, y: 0 }, weight: 2.0 }
  plan = Plan {
    cell_meters: 10.0,
    vents: [rift, rift, rift, Vent { name: "Summit", spot: Spot { x: 0, y: 0 }, weight: 3.0 }],
    eruptions: [Eruption { cubic_meters: 150.0 }],
    villages: [Village { name: "Ash", spot: Spot { x: 0, y: 0 } }],
  }

  rows = standings(plan, simulation.run(Terrain(heights.parse("0")), plan, 1, 1000, 1))
  expect rows[0].harm?.worst_vent == "Rift"
}

test "no name buried a village more often than the one it's mostly from" (
  vents: List<(Side, Side)>,
  trials: Few,
  seed: Int,
) {
  // Each vent has one of three names and one of three cells, and buries just its own cell.
  ground = Terrain(heights.parse("0 0 0"))
  listed = [Vent { name: "N0", spot: Spot { x: 0, y: 0 } }]
    + vents.map(((name, x)) => Vent { name: "N{name}", spot: Spot { x, y: 0 } })
  plan = Plan {
    cell_meters: 10.0,
    vents: listed,
    eruptions: [Eruption { cubic_meters: 150.0 }],
    villages: List.filled_by(3, x => Village { name: "V{x}", spot: Spot { x, y: 0 } }),
  }

  sources = sample.trials(ground, plan, seed, 5 * trials).map(((chosen, _)) => listed[chosen.vent])
  for row in standings(plan, simulation.run(ground, plan, seed, 5 * trials, 1)) {
    hits = sources.filter(vent => vent.spot.x == row.village.spot.x)
    counts = listed.map(vent => hits.count(hit => hit.name == vent.name))
    first = counts.find_where(count => count > 0 and counts.all(other => other <= count))
    expect row.harm?.worst_vent == first.map(index => listed[index].name)
  }
}
