// A spread reaches the cells on its very rim, even where a float's rounding would miss them.
import server/scenarios
import ../main { burials_of, map_of, printed }

with scenarios

test "a vent opens on a cell that's exactly its spread away, and no further" {
  plan = `
    {
      "cell_meters": 2.2,
      "vents": [{"name": "Maw", "x": 0, "y": 0, "spread_meters": 33}],
      "eruptions": [{"cubic_meters": 1}],
      "villages": [{"name": "Rim", "x": 15, "y": 0}]
    }
    `
  row = "0 ".repeat(16)
  expect 850 <= burials_of("Rim", map_of(row, plan, 16_000).stdout) <= 1150
  expect burials_of("Rim", map_of(row, plan.replace("33", "32.9"), 16_000).stdout) == 0
}

// A trial that opens in a pit leaves 3 m there, and any other leaves 2 m at its deepest.
test "pits on the rim of a spread deepen the mean" {
  ground = """
    100 100 100 100 100 100 100 100 100
    100 100 100 100 0 100 100 100 100
    100 100 100 100 100 100 100 100 100
    100 100 100 100 100 100 100 100 100
    100 0 100 100 100 100 100 0 100
    100 100 100 100 100 100 100 100 100
    100 100 100 100 100 100 100 100 100
    100 100 100 100 0 100 100 100 100
    100 100 100 100 100 100 100 100 100
    """
  (spread, depth) = each(("3.3", "2.1"), ("3.29", "2.0"))
  plan = `
    {
      "cell_meters": 1.1,
      "vents": [{"name": "Maw", "x": 4, "y": 4, "spread_meters": 3.3}],
      "eruptions": [{"cubic_meters": 3.63}],
      "villages": [{"name": "All", "x": 4, "y": 4, "radius_meters": 10}]
    }
    `
  expect map_of(ground, plan.replace("3.3", spread), 100_000) == printed("""
    Rank  Village   Buried  Share  Mean depth  Mostly from
       1  All      100,000   100%       {depth} m  Maw

    Erupted in 100,000 trials  363,000.000 m³
    Hardened on the map        363,000.000 m³
    Left the map's edge              0.000 m³
    """)
}

test "so do pits on the rim of a fissure's spread" {
  ground = """
    100 100 100 100 100 100 100 100 100 100
    100 100 100 100 0 100 100 100 100 100
    100 100 100 100 100 100 100 100 100 100
    100 100 100 100 100 100 100 100 100 100
    100 0 100 100 100 100 100 100 0 100
    100 100 100 100 100 100 100 100 100 100
    100 100 100 100 100 100 100 100 100 100
    100 100 100 100 100 0 100 100 100 100
    100 100 100 100 100 100 100 100 100 100
    """
  plan = `
    {
      "cell_meters": 30.1,
      "vents": [{"name": "Rift", "x": 4, "y": 4, "to": {"x": 5, "y": 4}, "spread_meters": 90.3}],
      "eruptions": [{"cubic_meters": 2718.03}],
      "villages": [{"name": "All", "x": 4, "y": 4, "radius_meters": 300}]
    }
    `
  expect map_of(ground, plan, 100_000) == printed("""
    Rank  Village   Buried  Share  Mean depth  Mostly from
       1  All      100,000   100%       2.1 m  Rift

    Erupted in 100,000 trials  271,803,000.000 m³
    Hardened on the map        271,803,000.000 m³
    Left the map's edge                  0.000 m³
    """)
}
