// Heights in ESRI's format, and places in map coordinates.
import server/scenarios
import ../main { map_of, pit, pit_plan, printed, refusal }
import ./sea { rock, rock_plan }

with scenarios

const maw_plan =
  `{"vents": [{"name": "Maw", "x": 1, "y": 1}], "eruptions": [{"cubic_meters": 1000}]}`

const surveyed_pit = """
  ncols 5
  nrows 4
  xllcorner 500000
  yllcorner 4000000
  cellsize 10
  NODATA_value -9999
  100 100 100 100 100
  100 0 100 100 100
  100 100 100 100 100
  100 100 100 100 100
  """
const surveyed_pit_plan = `
  {
    "vents": [{"name": "Maw", "east": 500015, "north": 4000025}],
    "eruptions": [{"cubic_meters": 1000}],
    "villages": [
      {"name": "EastLine", "east": 500020, "north": 4000025},
      {"name": "NorthLine", "east": 500015, "north": 4000030},
      {"name": "SouthWest", "east": 500010, "north": 4000020},
      {"name": "Inside", "east": 500019.9, "north": 4000029.9},
      {"name": "ByCell", "x": 1, "y": 1},
      {"name": "Origin", "east": 500000, "north": 4000000}
    ]
  }
  `

test "a survey grid gives the same table as its plain rows" {
  header = "ncols 5\nnrows 5\nxllcorner 0\nyllcorner 0\ncellsize 10\nNODATA_value -3000\n"
  plain = map_of(rock, rock_plan, 3)
  expect plain.exit_code == 0
  expect map_of(header + rock, rock_plan.replace(`"cell_meters": 10,`, ""), 3) == plain
}

test "a grid may be placed by a cell's center, and break its lines anywhere" {
  ground = """
    NCOLS 4
    NROWS 3
    CELLSIZE 20
    XLLCENTER -100
    YLLCENTER 200
     100 100 100 100 100
     100 0 100 100 100
     100 100
    """
  plan = `
    {
      "cell_meters": 20,
      "vents": [{"name": "Maw", "x": 2, "y": 1}],
      "eruptions": [{"cubic_meters": 2000}],
      "villages": [
        {"name": "Short", "east": -71, "north": 220},
        {"name": "Corner", "east": -70, "north": 210},
        {"name": "Beyond", "east": -50, "north": 220},
        {"name": "Reach", "east": -40, "north": 220, "radius_meters": 20}
      ]
    }
    `
  expect map_of(ground.replace("\n", "\r\n"), plan, 2) == printed("""
    Rank  Village  Buried  Share  Mean depth  Mostly from
       1  Corner        2   100%       5.0 m  Maw
       1  Reach         2   100%       5.0 m  Maw
       3  Short         0     0%           -  -
       3  Beyond        0     0%           -  -

    Erupted in 2 trials  4,000.000 m³
    Hardened on the map  4,000.000 m³
    Left the map's edge      0.000 m³
    """)
}

test "a grid in degrees is refused" {
  ground = """
    ncols 3
    nrows 3
    xllcorner 14.9
    yllcorner 37.7
    cellsize 0.000277777778
    100 100 100
    100 0 100
    100 100 100
    """
  expect map_of(ground, maw_plan, 1) == refusal(
    "heights.txt: cellsize has to be meters, from 0.1 to 10000. A grid in degrees needs reprojecting"
  )
}

test "a plan can't give a grid another cell size, or use map coordinates on plain rows" {
  expect map_of(surveyed_pit, pit_plan.replace("10", "20"), 1)
    == refusal("plan.json: cell_meters is 20, but the grid's cellsize is 10")
  expect map_of(pit, pit_plan.replace(`"x": 0, "y": 1`, `"east": 15, "north": 15`), 1)
    == refusal(`plan.json: "Rim" needs x and y, since only a survey grid has east and north`)
}

test "a point on a line belongs to the cell east or north of it" {
  expect map_of(surveyed_pit, surveyed_pit_plan, 3) == printed("""
    Rank  Village    Buried  Share  Mean depth  Mostly from
       1  SouthWest       3   100%      10.0 m  Maw
       1  Inside          3   100%      10.0 m  Maw
       1  ByCell          3   100%      10.0 m  Maw
       4  EastLine        0     0%           -  -
       4  NorthLine       0     0%           -  -
       4  Origin          0     0%           -  -

    Erupted in 3 trials  3,000.000 m³
    Hardened on the map  3,000.000 m³
    Left the map's edge      0.000 m³
    """)
}

test "the east and north borders are off the map" {
  for (east, north) in [(500_050, 4_000_025), (500_015, 4_000_040)] {
    plan = surveyed_pit_plan.replace(`500000, "north": 4000000`, "{east}, \"north\": {north}")
    expect map_of(surveyed_pit, plan, 1) == refusal(
      "plan.json: \"Origin\" at east {east}, north {north} is off the map, where east is 500000 to under 500050 and north is 4000000 to under 4000040"
    )
  }
}

test "a missing height that only meets the sea at a corner is refused" {
  ground = """
    ncols 4
    nrows 3
    xllcorner 0
    yllcorner 0
    cellsize 10
    NODATA_value -999
    100 100 100 -999
    100 50 -999 100
    100 100 100 100
    """
  for (sea, first) in [(`"sea_meters": 0, `, "x 2, y 1"), ("", "x 3, y 0")] {
    result = map_of(ground, maw_plan.replace(`"vents"`, sea + `"vents"`), 1)
    expect result.exit_code == 2 and result.stdout == ""
    expect result.stderr.contains(first) and result.stderr.contains("sea_meters")
  }
}

test "a village on a surveyed bay counts only its land, and can't be in the bay" {
  ground = """
    ncols 5
    nrows 3
    xllcorner 0
    yllcorner 0
    cellsize 10
    NODATA_value -3.4028235e+38
    100 100 100 100 100
    100 50 -3 -3.4028235e+38 -3.4028235e+38
    100 100 100 100 100
    """
  plan = `
    {
      "sea_meters": 0,
      "vents": [{"name": "Maw", "east": 15, "north": 15}],
      "eruptions": [{"cubic_meters": 1000.5}],
      "villages": [
        {"name": "Harbor", "east": 25, "north": 25, "radius_meters": 10},
        {"name": "Head", "east": 5, "north": 15, "radius_meters": 20}
      ]
    }
    `
  adrift = plan.replace(
    `"Harbor", "east": 25, "north": 25, "radius_meters": 10`,
    `"Adrift", "east": 25, "north": 15, "radius_meters": 100`,
  )
  expect map_of(ground, plan, 4) == printed("""
    Rank  Village  Buried  Share  Mean depth  Mostly from
       1  Head          4   100%       2.0 m  Maw
       2  Harbor        0     0%           -  -

    Erupted in 4 trials  4,002.000 m³
    Hardened on land       800.000 m³
    Entered the sea      3,202.000 m³
    Left the map's edge      0.000 m³
    """)
  expect map_of(ground, adrift, 1) == refusal(`plan.json: "Adrift" at x 2, y 1 is in the sea`)
}
