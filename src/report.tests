import ./heights
import ./plan { Eruption, Vent }

test "a share is rounded, but never to all or nothing" {
  expect [0, 1, 5, 1234, 6665, 9994, 9999, 10_000].map(part => percent(part, 10_000))
    == ["0%", "<0.1%", "0.1%", "12.3%", "66.7%", "99.9%", ">99.9%", "100%"]
}

test "a volume is printed to the liter" {
  expect cubic_meters(7) == "0.007 m³"
  expect cubic_meters(i128(10.pow(18)) * 10_000 + 50) == "10,000,000,000,000,000,000.050 m³"
}

test "villages are ranked by burials, and ties share a rank" {
  // Each eruption is one lobe, which stays on its vent.
  plan = Plan {
    cell_meters: 10.0,
    vents: [Vent { name: "Rare", x: 0, y: 0 }, Vent { name: "Busy", x: 2, y: 0, weight: 9.0 }],
    eruptions: [Eruption { cubic_meters: 150.0 }],
    villages: [
      Village { name: "Safe", x: 1, y: 0 },
      Village { name: "Twin B", x: 2, y: 0 },
      Village { name: "Edge", x: 0, y: 0 },
      Village { name: "Twin A", x: 2, y: 0 },
    ],
  }

  rows = standings(plan, survey.run(heights.parse("0 0 0"), plan, 1, 100, 1))
  expect rows.map(row => "{row.rank} {row.village.name} {row.depth()}")
    == ["1 Twin B 1.5 m", "1 Twin A 1.5 m", "3 Edge 1.5 m", "4 Safe -"]
  expect rows.map(row => row.harm?.worst_vent else "-") == ["Busy", "Busy", "Rare", "-"]
  expect rows[0].burials + rows[2].burials == 100
}
