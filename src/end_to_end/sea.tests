// Which cells are sea, and what it does to lava, vents and villages.
import server/scenarios
import ../main { map_of, printed, refusal }

with scenarios

// One cell of land, in a sea that's 12 m high.
pub const rock = """
  12 12 0 12 12
  12 -3000 12 12 12
  5 12 15 11.5 12
  12 12 12 12 12
  12 12 12 12 -40
  """
pub const rock_plan = `
  {
    "cell_meters": 10,
    "sea_meters": 12,
    "vents": [{"name": "Maw", "x": 2, "y": 2, "spread_meters": 1000}],
    "eruptions": [{"cubic_meters": 50000}],
    "villages": [{"name": "Rock", "x": 2, "y": 2, "radius_meters": 100}]
  }
  `

test "a hollow below sea level is land, and the sea's total is shown even when it's zero" {
  ground = """
    0 100 100 100
    100 -20 100 100
    100 100 100 100
    """
  plan = `
    {
      "cell_meters": 10,
      "sea_meters": 0,
      "vents": [{"name": "Maw", "x": 1, "y": 1}],
      "eruptions": [{"cubic_meters": 5000}],
      "villages": [{"name": "Hollow", "x": 1, "y": 1}]
    }
    `
  expect map_of(ground, plan, 2) == printed("""
    Rank  Village  Buried  Share  Mean depth  Mostly from
       1  Hollow        2   100%      50.0 m  Maw

    Erupted in 2 trials  10,000.000 m³
    Hardened on land     10,000.000 m³
    Entered the sea           0.000 m³
    Left the map's edge       0.000 m³
    """)
}

test "a vent opens on the only land, and the sea around it never fills" {
  expect map_of(rock, rock_plan, 100) == printed("""
    Rank  Village  Buried  Share  Mean depth  Mostly from
       1  Rock        100   100%       2.0 m  Maw

    Erupted in 100 trials  5,000,000.000 m³
    Hardened on land          20,000.000 m³
    Entered the sea        4,980,000.000 m³
    Left the map's edge            0.000 m³
    """)
}

test "a vent or a village in the sea is refused, though it reaches land" {
  for name in ["Maw", "Rock"] {
    adrift = rock_plan.replace("{name}\", \"x\": 2", "{name}\", \"x\": 3")
    expect map_of(rock, adrift, 1) == refusal("plan.json: \"{name}\" at x 3, y 2 is in the sea")
  }
}
