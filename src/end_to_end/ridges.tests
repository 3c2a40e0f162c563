// What holds lava back.
import server/scenarios
import ../main { map_of, printed }

with scenarios

test "lava steps across a corner once it's above a ledge, but not through a wall" {
  plan = `
    {
      "cell_meters": 10,
      "vents": [{"name": "Maw", "x": 1, "y": 1}],
      "eruptions": [{"cubic_meters": 1000}],
      "villages": [
        {"name": "Top", "x": 1, "y": 1},
        {"name": "Ledge", "x": 2, "y": 1},
        {"name": "Pit", "x": 2, "y": 2}
      ]
    }
    `
  ground = """
    100 100 100 100
    100 50 51.9 100
    100 100 0 100
    100 100 100 100
    """
  over_ledge = """
    Rank  Village  Buried  Share  Mean depth  Mostly from
       1  Top         100   100%       2.0 m  Maw
       1  Pit         100   100%       8.0 m  Maw
       3  Ledge         0     0%           -  -
    """
  behind_wall = """
    Rank  Village  Buried  Share  Mean depth  Mostly from
       1  Top         100   100%      10.0 m  Maw
       2  Ledge         0     0%           -  -
       2  Pit           0     0%           -  -
    """
  totals = """
    Erupted in 100 trials  100,000.000 m³
    Hardened on the map    100,000.000 m³
    Left the map's edge          0.000 m³
    """
  for (height, rows) in [("51.9", over_ledge), ("100", behind_wall)] {
    expect map_of(ground.replace("51.9", height), plan, 100) == printed("{rows}\n\n{totals}")
  }
}
