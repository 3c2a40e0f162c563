// Which cells a village has, and what counts as burying it.
import server/scenarios
import ../main { map_of, pit, pit_plan, printed }

with scenarios

test "a village has the cells whose centers are within its radius, in a straight line" {
  ground = """
    100 100 100 100 100
    100 100 100 100 100
    100 100 0 100 100
    100 100 100 100 100
    100 100 100 100 100
    """
  plan = `
    {
      "cell_meters": 10,
      "vents": [{"name": "Maw", "x": 2, "y": 2}],
      "eruptions": [{"cubic_meters": 1000}],
      "villages": [
        {"name": "Short", "x": 4, "y": 2, "radius_meters": 19.9},
        {"name": "Exact", "x": 4, "y": 2, "radius_meters": 20},
        {"name": "Square", "x": 3, "y": 3, "radius_meters": 14},
        {"name": "Round", "x": 3, "y": 3, "radius_meters": 15},
        {"name": "Dot", "x": 2, "y": 1}
      ]
    }
    `
  expect map_of(ground, plan, 3) == printed("""
    Rank  Village  Buried  Share  Mean depth  Mostly from
       1  Exact         3   100%      10.0 m  Maw
       1  Round         3   100%      10.0 m  Maw
       3  Short         0     0%           -  -
       3  Square        0     0%           -  -
       3  Dot           0     0%           -  -

    Erupted in 3 trials  3,000.000 m³
    Hardened on the map  3,000.000 m³
    Left the map's edge      0.000 m³
    """)
}

test "a trial buries a village once, as deep as its deepest cell" {
  ground = """
    100 100 100 100
    100 50 0 100
    100 100 100 100
    """
  plan = `
    {
      "cell_meters": 10,
      "vents": [{"name": "Maw", "x": 1, "y": 1}],
      "eruptions": [{"cubic_meters": 1000}],
      "villages": [
        {"name": "Top", "x": 1, "y": 1, "radius_meters": 0},
        {"name": "Both", "x": 1, "y": 1, "radius_meters": 10},
        {"name": "West", "x": 0, "y": 1, "radius_meters": 10},
        {"name": "East", "x": 3, "y": 1, "radius_meters": 10}
      ]
    }
    `
  expect map_of(ground, plan, 4) == printed("""
    Rank  Village  Buried  Share  Mean depth  Mostly from
       1  Top           4   100%       2.0 m  Maw
       1  Both          4   100%       8.0 m  Maw
       1  West          4   100%       2.0 m  Maw
       1  East          4   100%       8.0 m  Maw

    Erupted in 4 trials  4,000.000 m³
    Hardened on the map  4,000.000 m³
    Left the map's edge      0.000 m³
    """)
}

test "the part of a village beyond the edge is ignored" {
  ground = """
    100 100 100 100 100 100
    100 100 100 100 100 100
    100 100 100 100 100 100
    100 100 100 100 0 100
    100 100 100 100 100 100
    """
  plan = `
    {
      "cell_meters": 50,
      "vents": [{"name": "Maw", "x": 4, "y": 3}],
      "eruptions": [{"cubic_meters": 12500}],
      "villages": [
        {"name": "Across", "x": 0, "y": 4, "radius_meters": 150},
        {"name": "Corner", "x": 0, "y": 0, "radius_meters": 250},
        {"name": "Nearly", "x": 0, "y": 0, "radius_meters": 249},
        {"name": "County", "x": 5, "y": 4, "radius_meters": 10000}
      ]
    }
    `
  expect map_of(ground, plan, 2) == printed("""
    Rank  Village  Buried  Share  Mean depth  Mostly from
       1  Corner        2   100%       5.0 m  Maw
       1  County        2   100%       5.0 m  Maw
       3  Across        0     0%           -  -
       3  Nearly        0     0%           -  -

    Erupted in 2 trials  25,000.000 m³
    Hardened on the map  25,000.000 m³
    Left the map's edge       0.000 m³
    """)
}

test "a radius out of range is refused, and so is a village whose own cell is off the map" {
  for (place, named) in [
    (`"x": 0, "radius_meters": -1`, "radius_meters"),
    (`"x": 0, "radius_meters": 10001`, "radius_meters"),
    (`"x": 3, "radius_meters": 100`, "Rim"),
  ] {
    result = map_of(pit, pit_plan.replace(`"x": 0`, place), 1)
    expect result.exit_code == 2 and result.stdout == "" and result.stderr.contains(named)
  }
}
