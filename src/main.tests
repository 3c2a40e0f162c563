// These tests run the real main on a simulated machine.
import server/scenarios { CommandResult, check_all_or_nothing, read_file, run_command, write_file }
import ./viewer

with scenarios

// A pit in the middle of a plateau, which the eruption fills to a depth of 7 m.
const pit = "50 50 50\n50 0 50\n50 50 50\n"
const pit_plan = `
  {
    "cell_meters": 10,
    "vents": [{"name": "The Pit", "x": 1, "y": 1}],
    "eruptions": [{"cubic_meters": 700}],
    "villages": [{"name": "Rim", "x": 0, "y": 1}, {"name": "Folly", "x": 1, "y": 1}]
  }
  `

fn with_tool(scene: fn()) {
  scenarios.run(
    main,
    autostart: false,
    files: [("pit", pit), ("plan", pit_plan), ("tiny", "1"), ("ragged", "1 2\n3")],
    scene,
  )
}

// Maps this ground and plan, on a machine of its own.
fn map_of(ground: Str, plan_text: Str, trials: Int) -> CommandResult {
  var outcome = CommandResult {}
  with_tool(() => {
    write_file("heights.txt", ground)
    write_file("plan.json", plan_text)
    outcome = run_command("map --heights heights.txt --plan plan.json --trials {trials}")
  })

  outcome
}

// A run that prints just these lines, and succeeds.
fn printed(lines: Str) -> CommandResult { CommandResult { stdout: "{lines}\n" } }

fn refusal(message: Str) -> CommandResult {
  CommandResult { exit_code: 2, stderr: "lava: {message}\n" }
}

test "the table ranks the villages, and accounts for the lava" {
  expect map_of(pit, pit_plan, 3) == printed("""
    Rank  Village  Buried  Share  Mean depth  Mostly from
       1  Folly         3   100%       7.0 m  The Pit
       2  Rim           0     0%           -  -

    Erupted in 3 trials  2,100.000 m³
    Hardened on the map  2,100.000 m³
    Left the map's edge      0.000 m³
    """)
}

test "bad input is refused, with the file and the reason" {
  with_tool(() => {
    expect run_command("map --heights x --plan plan") == refusal("x: no such file or folder")
    expect run_command("map --heights ragged --plan plan")
      == refusal("ragged: line 2: expected 2 heights as in the first row, but found 1")
    expect run_command("map --heights tiny --plan plan")
      == refusal(`plan: "The Pit" at x 1, y 1 is off the map, where x is 0 to 0 and y is 0 to 0`)
    expect run_command("map --heights pit --plan pit").exit_code == 2
    expect run_command("map --heights pit --plan plan -n 0").stderr.contains("at least 1")
  })
}

test "a height that's marked as missing isn't mapped as a hole" {
  with_tool(() => {
    write_file("gap", "50 50 50\n50 0 -9999\n50 50 50\n")
    result = run_command("map --heights gap --plan plan -n 3")
    expect result.exit_code == 2 and result.stdout == ""
    expect result.stderr.starts_with("lava: gap: line 2, value 3: ")
  })
}

test "the ground comes from just one place, and a file of heights needs a plan" {
  with_tool(() => {
    for options in ["", "--heights pit", "--plan plan", "--volcano 1 --heights pit --plan plan"] {
      expect run_command("map {options}")
        == refusal("give either --volcano, or --heights and --plan")
    }
  })
}

test "the map is saved, but never over an input" {
  with_tool(() => {
    map = "map --heights pit --plan plan -n 3 -o"
    expect run_command("{map} map.svg").stdout.starts_with("Rank")
    expect read_file("map.svg") is some(svg)
      and svg.starts_with("<svg")
      and svg.ends_with("</svg>\n")

    expect run_command("{map} pit") == refusal("--out would overwrite pit")
    expect run_command("{map} ./plan") == refusal("--out would overwrite plan")
    expect read_file("pit") == pit and read_file("plan") == pit_plan
    expect run_command("{map} nowhere/map.svg").exit_code == 1
  })
}

test "a missing folder is reported without waiting for the trials" {
  with_tool(() => {
    expect run_command("map --heights pit --plan plan -n 1000000000 -o nope/map.svg")
      == CommandResult { exit_code: 1, stderr: "lava: nope/map.svg: no such file or folder\n" }
  })
}

test "a crash or a failing disk never leaves half a map" {
  with_tool(() => check_all_or_nothing("map --heights pit --plan plan -n 1 -o map.svg"))
}

// A lumpy slope with its vent off center, so that no flip, turn or shift of its map looks the same.
// Each cell has a village that's named for its place, so the table gives every cell's count.
fn write_slope(columns: Int, rows: Int) {
  var lines = List<Text>(), villages = List<Text>()
  for y in 0..rows {
    lines.push(
      List
        .filled_by(columns, x => "{(7 * x * x + 11 * y * y + 3 * x * y) % 5 - x - 2 * y}")
        .join(" ")
    )
    for x in 0..columns {
      villages.push("\{\"name\": \"{x},{y}\", \"x\": {x}, \"y\": {y}}")
    }
  }

  write_file("slope", lines.join("\n"))
  write_file(
    "towns",
    """
      \{
        "cell_meters": 10,
        "tongue_meters": 40,
        "vents": [\{"name": "Maw", "x": 2, "y": 1}],
        "eruptions": [\{"cubic_meters": 900, "weight": 3}, \{"cubic_meters": 3000}],
        "villages": [{villages.join(",")}]
      }
      """,
  )
}

test "the saved map shades each cell by its own count, in the colors of the key" {
  (columns, rows) = each((11, 7), (6, 9))
  with_tool(() => {
    write_slope(columns, rows)
    output = run_command("map --heights slope --plan towns -n 600 -o map.svg").stdout
    picture = viewer.view(read_file("map.svg") else panic("the map is saved"))
    map = picture.insets[0]
    var shades = List<List<viewer.Paint>>()
    for y in 0..rows {
      for x in 0..columns {
        burials = burials_of("{x},{y}", output)
        shade = map.paints_at(map.center(x, y, columns, rows))
        expect shade == picture.key_for(burials, 600)
        shades.push_unique(shade)
      }
    }

    // Every swatch of the key was tried, and no two are alike.
    expect shades.size == 9
  })
}

test "a village has the cells whose centers are within its radius, in a straight line" {
  ground = """
    100 100 100 100 100
    100 100 100 100 100
    100 100 0 100 100
    100 100 100 100 100
    100 100 100 100 100
    """
  plan = `
    {
      "cell_meters": 10,
      "vents": [{"name": "Maw", "x": 2, "y": 2}],
      "eruptions": [{"cubic_meters": 1000}],
      "villages": [
        {"name": "Short", "x": 4, "y": 2, "radius_meters": 19.9},
        {"name": "Exact", "x": 4, "y": 2, "radius_meters": 20},
        {"name": "Square", "x": 3, "y": 3, "radius_meters": 14},
        {"name": "Round", "x": 3, "y": 3, "radius_meters": 15},
        {"name": "Dot", "x": 2, "y": 1}
      ]
    }
    `
  expect map_of(ground, plan, 3) == printed("""
    Rank  Village  Buried  Share  Mean depth  Mostly from
       1  Exact         3   100%      10.0 m  Maw
       1  Round         3   100%      10.0 m  Maw
       3  Short         0     0%           -  -
       3  Square        0     0%           -  -
       3  Dot           0     0%           -  -

    Erupted in 3 trials  3,000.000 m³
    Hardened on the map  3,000.000 m³
    Left the map's edge      0.000 m³
    """)
}

test "a trial buries a village once, as deep as its deepest cell" {
  ground = """
    100 100 100 100
    100 50 0 100
    100 100 100 100
    """
  plan = `
    {
      "cell_meters": 10,
      "vents": [{"name": "Maw", "x": 1, "y": 1}],
      "eruptions": [{"cubic_meters": 1000}],
      "villages": [
        {"name": "Top", "x": 1, "y": 1, "radius_meters": 0},
        {"name": "Both", "x": 1, "y": 1, "radius_meters": 10},
        {"name": "West", "x": 0, "y": 1, "radius_meters": 10},
        {"name": "East", "x": 3, "y": 1, "radius_meters": 10}
      ]
    }
    `
  expect map_of(ground, plan, 4) == printed("""
    Rank  Village  Buried  Share  Mean depth  Mostly from
       1  Top           4   100%       2.0 m  Maw
       1  Both          4   100%       8.0 m  Maw
       1  West          4   100%       2.0 m  Maw
       1  East          4   100%       8.0 m  Maw

    Erupted in 4 trials  4,000.000 m³
    Hardened on the map  4,000.000 m³
    Left the map's edge      0.000 m³
    """)
}

test "the part of a village beyond the edge is ignored" {
  ground = """
    100 100 100 100 100 100
    100 100 100 100 100 100
    100 100 100 100 100 100
    100 100 100 100 0 100
    100 100 100 100 100 100
    """
  plan = `
    {
      "cell_meters": 50,
      "vents": [{"name": "Maw", "x": 4, "y": 3}],
      "eruptions": [{"cubic_meters": 12500}],
      "villages": [
        {"name": "Across", "x": 0, "y": 4, "radius_meters": 150},
        {"name": "Corner", "x": 0, "y": 0, "radius_meters": 250},
        {"name": "Nearly", "x": 0, "y": 0, "radius_meters": 249},
        {"name": "County", "x": 5, "y": 4, "radius_meters": 10000}
      ]
    }
    `
  expect map_of(ground, plan, 2) == printed("""
    Rank  Village  Buried  Share  Mean depth  Mostly from
       1  Corner        2   100%       5.0 m  Maw
       1  County        2   100%       5.0 m  Maw
       3  Across        0     0%           -  -
       3  Nearly        0     0%           -  -

    Erupted in 2 trials  25,000.000 m³
    Hardened on the map  25,000.000 m³
    Left the map's edge       0.000 m³
    """)
}

test "a radius out of range is refused, and so is a village whose own cell is off the map" {
  for (place, named) in [
    (`"x": 0, "radius_meters": -1`, "radius_meters"),
    (`"x": 0, "radius_meters": 10001`, "radius_meters"),
    (`"x": 3, "radius_meters": 100`, "Rim"),
  ] {
    result = map_of(pit, pit_plan.replace(`"x": 0`, place), 1)
    expect result.exit_code == 2 and result.stdout == "" and result.stderr.contains(named)
  }
}

test "a hollow below sea level is land, and the sea's total is shown even when it's zero" {
  ground = """
    0 100 100 100
    100 -20 100 100
    100 100 100 100
    """
  plan = `
    {
      "cell_meters": 10,
      "sea_meters": 0,
      "vents": [{"name": "Maw", "x": 1, "y": 1}],
      "eruptions": [{"cubic_meters": 5000}],
      "villages": [{"name": "Hollow", "x": 1, "y": 1}]
    }
    `
  expect map_of(ground, plan, 2) == printed("""
    Rank  Village  Buried  Share  Mean depth  Mostly from
       1  Hollow        2   100%      50.0 m  Maw

    Erupted in 2 trials  10,000.000 m³
    Hardened on land     10,000.000 m³
    Entered the sea           0.000 m³
    Left the map's edge       0.000 m³
    """)
}

const rock = """
  12 12 0 12 12
  12 -3000 12 12 12
  5 12 15 11.5 12
  12 12 12 12 12
  12 12 12 12 -40
  """
const rock_plan = `
  {
    "cell_meters": 10,
    "sea_meters": 12,
    "vents": [{"name": "Maw", "x": 2, "y": 2, "spread_meters": 1000}],
    "eruptions": [{"cubic_meters": 50000}],
    "villages": [{"name": "Rock", "x": 2, "y": 2, "radius_meters": 100}]
  }
  `

test "a vent opens on the only land, and the sea around it never fills" {
  expect map_of(rock, rock_plan, 100) == printed("""
    Rank  Village  Buried  Share  Mean depth  Mostly from
       1  Rock        100   100%       2.0 m  Maw

    Erupted in 100 trials  5,000,000.000 m³
    Hardened on land          20,000.000 m³
    Entered the sea        4,980,000.000 m³
    Left the map's edge            0.000 m³
    """)
}

test "a vent or a village in the sea is refused, though it reaches land" {
  for name in ["Maw", "Rock"] {
    adrift = rock_plan.replace("{name}\", \"x\": 2", "{name}\", \"x\": 3")
    expect map_of(rock, adrift, 1) == refusal("plan.json: \"{name}\" at x 3, y 2 is in the sea")
  }
}

const maw_plan =
  `{"vents": [{"name": "Maw", "x": 1, "y": 1}], "eruptions": [{"cubic_meters": 1000}]}`

test "a missing height that only meets the sea at a corner is refused" {
  ground = """
    ncols 4
    nrows 3
    xllcorner 0
    yllcorner 0
    cellsize 10
    NODATA_value -999
    100 100 100 -999
    100 50 -999 100
    100 100 100 100
    """
  for (sea, first) in [(`"sea_meters": 0, `, "x 2, y 1"), ("", "x 3, y 0")] {
    result = map_of(ground, maw_plan.replace(`"vents"`, sea + `"vents"`), 1)
    expect result.exit_code == 2 and result.stdout == ""
    expect result.stderr.contains(first) and result.stderr.contains("sea_meters")
  }
}

test "a grid in degrees is refused" {
  ground = """
    ncols 3
    nrows 3
    xllcorner 14.9
    yllcorner 37.7
    cellsize 0.000277777778
    100 100 100
    100 0 100
    100 100 100
    """
  expect map_of(ground, maw_plan, 1) == refusal(
    "heights.txt: cellsize has to be meters, from 0.1 to 10000. A grid in degrees needs reprojecting"
  )
}

test "a survey grid gives the same table as its plain rows" {
  header = "ncols 5\nnrows 5\nxllcorner 0\nyllcorner 0\ncellsize 10\nNODATA_value -3000\n"
  plain = map_of(rock, rock_plan, 3)
  expect plain.exit_code == 0
  expect map_of(header + rock, rock_plan.replace(`"cell_meters": 10,`, ""), 3) == plain
}

const surveyed_pit = """
  ncols 5
  nrows 4
  xllcorner 500000
  yllcorner 4000000
  cellsize 10
  NODATA_value -9999
  100 100 100 100 100
  100 0 100 100 100
  100 100 100 100 100
  100 100 100 100 100
  """
const surveyed_pit_plan = `
  {
    "vents": [{"name": "Maw", "east": 500015, "north": 4000025}],
    "eruptions": [{"cubic_meters": 1000}],
    "villages": [
      {"name": "EastLine", "east": 500020, "north": 4000025},
      {"name": "NorthLine", "east": 500015, "north": 4000030},
      {"name": "SouthWest", "east": 500010, "north": 4000020},
      {"name": "Inside", "east": 500019.9, "north": 4000029.9},
      {"name": "ByCell", "x": 1, "y": 1},
      {"name": "Origin", "east": 500000, "north": 4000000}
    ]
  }
  `

test "a point on a line belongs to the cell east or north of it" {
  expect map_of(surveyed_pit, surveyed_pit_plan, 3) == printed("""
    Rank  Village    Buried  Share  Mean depth  Mostly from
       1  SouthWest       3   100%      10.0 m  Maw
       1  Inside          3   100%      10.0 m  Maw
       1  ByCell          3   100%      10.0 m  Maw
       4  EastLine        0     0%           -  -
       4  NorthLine       0     0%           -  -
       4  Origin          0     0%           -  -

    Erupted in 3 trials  3,000.000 m³
    Hardened on the map  3,000.000 m³
    Left the map's edge      0.000 m³
    """)
}

test "the east and north borders are off the map" {
  for (east, north) in [(500_050, 4_000_025), (500_015, 4_000_040)] {
    plan = surveyed_pit_plan.replace(`500000, "north": 4000000`, "{east}, \"north\": {north}")
    expect map_of(surveyed_pit, plan, 1) == refusal(
      "plan.json: \"Origin\" at east {east}, north {north} is off the map, where east is 500000 to under 500050 and north is 4000000 to under 4000040"
    )
  }
}

test "a grid may be placed by a cell's center, and break its lines anywhere" {
  ground = """
    NCOLS 4
    NROWS 3
    CELLSIZE 20
    XLLCENTER -100
    YLLCENTER 200
     100 100 100 100 100
     100 0 100 100 100
     100 100
    """
  plan = `
    {
      "cell_meters": 20,
      "vents": [{"name": "Maw", "x": 2, "y": 1}],
      "eruptions": [{"cubic_meters": 2000}],
      "villages": [
        {"name": "Short", "east": -71, "north": 220},
        {"name": "Corner", "east": -70, "north": 210},
        {"name": "Beyond", "east": -50, "north": 220},
        {"name": "Reach", "east": -40, "north": 220, "radius_meters": 20}
      ]
    }
    `
  expect map_of(ground.replace("\n", "\r\n"), plan, 2) == printed("""
    Rank  Village  Buried  Share  Mean depth  Mostly from
       1  Corner        2   100%       5.0 m  Maw
       1  Reach         2   100%       5.0 m  Maw
       3  Short         0     0%           -  -
       3  Beyond        0     0%           -  -

    Erupted in 2 trials  4,000.000 m³
    Hardened on the map  4,000.000 m³
    Left the map's edge      0.000 m³
    """)
}

test "a village on a surveyed bay counts only its land, and can't be in the bay" {
  ground = """
    ncols 5
    nrows 3
    xllcorner 0
    yllcorner 0
    cellsize 10
    NODATA_value -3.4028235e+38
    100 100 100 100 100
    100 50 -3 -3.4028235e+38 -3.4028235e+38
    100 100 100 100 100
    """
  plan = `
    {
      "sea_meters": 0,
      "vents": [{"name": "Maw", "east": 15, "north": 15}],
      "eruptions": [{"cubic_meters": 1000.5}],
      "villages": [
        {"name": "Harbor", "east": 25, "north": 25, "radius_meters": 10},
        {"name": "Head", "east": 5, "north": 15, "radius_meters": 20}
      ]
    }
    `
  adrift = plan.replace(
    `"Harbor", "east": 25, "north": 25, "radius_meters": 10`,
    `"Adrift", "east": 25, "north": 15, "radius_meters": 100`,
  )
  expect map_of(ground, plan, 4) == printed("""
    Rank  Village  Buried  Share  Mean depth  Mostly from
       1  Head          4   100%       2.0 m  Maw
       2  Harbor        0     0%           -  -

    Erupted in 4 trials  4,002.000 m³
    Hardened on land       800.000 m³
    Entered the sea      3,202.000 m³
    Left the map's edge      0.000 m³
    """)
  expect map_of(ground, adrift, 1) == refusal(`plan.json: "Adrift" at x 2, y 1 is in the sea`)
}

fn plateau(columns: Int, rows: Int) -> Text { "{"100 ".repeat(columns).trim()}\n".repeat(rows) }

fn surveyed_plateau() -> Text {
  "ncols 4\nnrows 5\nxllcorner 500000\nyllcorner 4000000\ncellsize 10\n{plateau(4, 5)}"
}

// Each eruption is one lobe, so it buries just the cell where it opens.
fn one_lobe_plan(vents: Str, villages: Str = "") -> Text {
  """
    \{
      "cell_meters": 10,
      "vents": [{vents}],
      "eruptions": [\{"cubic_meters": 200}],
      "villages": [{villages}]
    }
    """
}

test "a far end is refused if it's off the map, muddled or in the sea" {
  overlong = `{"name": "Overlong", "x": 1, "y": 2, "to": {"x": 7, "y": 2}}`
  muddled = `{"name": "Muddled", "x": 1, "y": 1, "to": {"x": 2, "north": 4000010}}`
  adrift = rock_plan.replace(`"spread_meters"`, `"to": {"x": 3, "y": 1}, "spread_meters"`)
  expect map_of(plateau(7, 5), one_lobe_plan(overlong), 1) == refusal(
    `plan.json: "Overlong (far end)" at x 7, y 2 is off the map, where x is 0 to 6 and y is 0 to 4`
  )
  expect map_of(surveyed_plateau(), one_lobe_plan(muddled), 1)
    == refusal(`plan.json: "Muddled (far end)" needs either x and y, or east and north`)
  expect map_of(rock, adrift, 1) == refusal(`plan.json: "Maw (far end)" at x 3, y 1 is in the sea`)
}

const rift = `{"name": "Rift", "x": 1, "y": 2, "to": {"x": 5, "y": 2}}`
const wide_rift = `{"name": "Rift", "x": 2, "y": 3, "to": {"x": 4, "y": 3}, "spread_meters": 10}`

test "a fissure opens along its line, and not beside or beyond it" {
  villages = `
    {"name": "Before", "x": 0, "y": 2},
    {"name": "Along", "x": 3, "y": 2, "radius_meters": 20},
    {"name": "Beside", "x": 3, "y": 1},
    {"name": "Beyond", "x": 6, "y": 2}
    `
  expect map_of(plateau(7, 5), one_lobe_plan(rift, villages), 500) == printed("""
    Rank  Village  Buried  Share  Mean depth  Mostly from
       1  Along       500   100%       2.0 m  Rift
       2  Before        0     0%           -  -
       2  Beside        0     0%           -  -
       2  Beyond        0     0%           -  -

    Erupted in 500 trials  100,000.000 m³
    Hardened on the map    100,000.000 m³
    Left the map's edge          0.000 m³
    """)
}

test "a fissure's point between two rows is in the north one" {
  vents = `
    {"name": "Rift", "x": 1, "y": 1, "to": {"x": 3, "y": 2}},
    {"name": "Rift", "x": 3, "y": 2, "to": {"x": 1, "y": 1}}
    `
  villages = `
    {"name": "Along", "x": 2, "y": 1, "radius_meters": 15},
    {"name": "SouthOfTie", "x": 2, "y": 2},
    {"name": "NorthEast", "x": 3, "y": 1},
    {"name": "SouthWest", "x": 1, "y": 2}
    `
  expect map_of(plateau(5, 4), one_lobe_plan(vents, villages), 500) == printed("""
    Rank  Village     Buried  Share  Mean depth  Mostly from
       1  Along          500   100%       2.0 m  Rift
       2  SouthOfTie       0     0%           -  -
       2  NorthEast        0     0%           -  -
       2  SouthWest        0     0%           -  -

    Erupted in 500 trials  100,000.000 m³
    Hardened on the map    100,000.000 m³
    Left the map's edge          0.000 m³
    """)
}

test "a fissure's point between two columns is in the east one" {
  vents = `
    {"name": "Rift", "east": 500011, "north": 4000039, "to": {"east": 500020, "north": 4000010}},
    {"name": "Rift", "x": 2, "y": 3, "to": {"east": 500010, "north": 4000030}}
    `
  villages = `
    {"name": "Along", "x": 2, "y": 2, "radius_meters": 15},
    {"name": "WestOfTie", "x": 1, "y": 2},
    {"name": "NorthEast", "x": 2, "y": 1},
    {"name": "SouthWest", "x": 1, "y": 3}
    `
  expect map_of(surveyed_plateau(), one_lobe_plan(vents, villages), 500) == printed("""
    Rank  Village    Buried  Share  Mean depth  Mostly from
       1  Along         500   100%       2.0 m  Rift
       2  WestOfTie       0     0%           -  -
       2  NorthEast       0     0%           -  -
       2  SouthWest       0     0%           -  -

    Erupted in 500 trials  100,000.000 m³
    Hardened on the map    100,000.000 m³
    Left the map's edge          0.000 m³
    """)
}

test "a fissure's spread reaches no further than from one of its cells" {
  villages = `
    {"name": "Around", "x": 3, "y": 3, "radius_meters": 20},
    {"name": "Corner", "x": 5, "y": 2},
    {"name": "TwoNorth", "x": 3, "y": 1},
    {"name": "TwoBeyond", "x": 6, "y": 3}
    `
  expect map_of(plateau(7, 7), one_lobe_plan(wide_rift, villages), 500) == printed("""
    Rank  Village    Buried  Share  Mean depth  Mostly from
       1  Around        500   100%       2.0 m  Rift
       2  Corner          0     0%           -  -
       2  TwoNorth        0     0%           -  -
       2  TwoBeyond       0     0%           -  -

    Erupted in 500 trials  100,000.000 m³
    Hardened on the map    100,000.000 m³
    Left the map's edge          0.000 m³
    """)
}

test "a vent whose far end is its own cell is an ordinary vent" {
  plan = `
    {
      "cell_meters": 10,
      "vents": [{"name": "Maw", "x": 1, "y": 1, "to": {"x": 1, "y": 1}}],
      "eruptions": [{"cubic_meters": 1000}],
      "villages": [{"name": "Pit", "x": 1, "y": 1}, {"name": "Rim", "x": 2, "y": 1}]
    }
    `
  expect map_of(pit.replace("50", "100"), plan, 3) == printed("""
    Rank  Village  Buried  Share  Mean depth  Mostly from
       1  Pit           3   100%      10.0 m  Maw
       2  Rim           0     0%           -  -

    Erupted in 3 trials  3,000.000 m³
    Hardened on the map  3,000.000 m³
    Left the map's edge      0.000 m³
    """)
}

// The table's counts for villages of no radius on these cells.
fn burials_on(cells: [(Int, Int)], ground: Str, vents: Str, trials: Int) -> List<Int> {
  villages: List<Text> = cells.map(((x, y)) => "\{\"name\": \"{x}/{y}\", \"x\": {x}, \"y\": {y}}")
  output = map_of(ground, one_lobe_plan(vents, villages.join(",")), trials).stdout
  cells.map(((x, y)) => burials_of("{x}/{y}", output))
}

fn burials_of(village: Str, output: Str) -> Int {
  row = output.lines().first_where(line => line.contains(" {village} ")) else panic("no row")
  row.words().list()[2].replace(",", "").to_int() else panic("the third column is a count")
}

test "each of a fissure's cells is as likely as another" {
  counts = burials_on([(1, 2), (2, 2), (3, 2), (4, 2), (5, 2)], plateau(7, 5), rift, 10_000)
  expect counts.all(count => 1800 <= count <= 2200) and counts.sum() == 10_000
}

test "a fissure's weight is for its whole length" {
  vents = rift + `, {"name": "Maw", "x": 3, "y": 4}`
  expect 4750 <= burials_on([(3, 4)], plateau(7, 5), vents, 10_000)[0] <= 5250
}

test "a fissure's spread is measured from the cell that was picked" {
  counts = burials_on([(3, 3), (5, 3)], plateau(7, 7), wide_rift, 15_000)
  expect 2750 <= counts[0] <= 3250 and 850 <= counts[1] <= 1150
}

test "a vent opens on a cell that's exactly its spread away, and no further" {
  plan = `
    {
      "cell_meters": 2.2,
      "vents": [{"name": "Maw", "x": 0, "y": 0, "spread_meters": 33}],
      "eruptions": [{"cubic_meters": 1}],
      "villages": [{"name": "Rim", "x": 15, "y": 0}]
    }
    `
  row = "0 ".repeat(16)
  expect 850 <= burials_of("Rim", map_of(row, plan, 16_000).stdout) <= 1150
  expect burials_of("Rim", map_of(row, plan.replace("33", "32.9"), 16_000).stdout) == 0
}

// A trial that opens in a pit leaves 3 m there, and any other leaves 2 m at its deepest.
test "pits on the rim of a spread deepen the mean" {
  ground = """
    100 100 100 100 100 100 100 100 100
    100 100 100 100 0 100 100 100 100
    100 100 100 100 100 100 100 100 100
    100 100 100 100 100 100 100 100 100
    100 0 100 100 100 100 100 0 100
    100 100 100 100 100 100 100 100 100
    100 100 100 100 100 100 100 100 100
    100 100 100 100 0 100 100 100 100
    100 100 100 100 100 100 100 100 100
    """
  (spread, depth) = each(("3.3", "2.1"), ("3.29", "2.0"))
  plan = `
    {
      "cell_meters": 1.1,
      "vents": [{"name": "Maw", "x": 4, "y": 4, "spread_meters": 3.3}],
      "eruptions": [{"cubic_meters": 3.63}],
      "villages": [{"name": "All", "x": 4, "y": 4, "radius_meters": 10}]
    }
    `
  expect map_of(ground, plan.replace("3.3", spread), 100_000) == printed("""
    Rank  Village   Buried  Share  Mean depth  Mostly from
       1  All      100,000   100%       {depth} m  Maw

    Erupted in 100,000 trials  363,000.000 m³
    Hardened on the map        363,000.000 m³
    Left the map's edge              0.000 m³
    """)
}

test "so do pits on the rim of a fissure's spread" {
  ground = """
    100 100 100 100 100 100 100 100 100 100
    100 100 100 100 0 100 100 100 100 100
    100 100 100 100 100 100 100 100 100 100
    100 100 100 100 100 100 100 100 100 100
    100 0 100 100 100 100 100 100 0 100
    100 100 100 100 100 100 100 100 100 100
    100 100 100 100 100 100 100 100 100 100
    100 100 100 100 100 0 100 100 100 100
    100 100 100 100 100 100 100 100 100 100
    """
  plan = `
    {
      "cell_meters": 30.1,
      "vents": [{"name": "Rift", "x": 4, "y": 4, "to": {"x": 5, "y": 4}, "spread_meters": 90.3}],
      "eruptions": [{"cubic_meters": 2718.03}],
      "villages": [{"name": "All", "x": 4, "y": 4, "radius_meters": 300}]
    }
    `
  expect map_of(ground, plan, 100_000) == printed("""
    Rank  Village   Buried  Share  Mean depth  Mostly from
       1  All      100,000   100%       2.1 m  Rift

    Erupted in 100,000 trials  271,803,000.000 m³
    Hardened on the map        271,803,000.000 m³
    Left the map's edge                  0.000 m³
    """)
}

test "the wall shortens a name that doesn't fit, and the table keeps it whole" {
  towns = `
    {
      "cell_meters": 10,
      "vents": [{"name": "MOKUAWEOWEO NORTHWEST WALL", "x": 1, "y": 1}],
      "eruptions": [{"cubic_meters": 1000}],
      "villages": [
        {"name": "WAIMANALO HOMESTEADS", "x": 1, "y": 1},
        {"name": "San Giovanni la Punta", "x": 1, "y": 0, "radius_meters": 10}
      ]
    }
    `
  expected = """
    Rank  Village                Buried  Share  Mean depth  Mostly from
       1  WAIMANALO HOMESTEADS        3   100%      10.0 m  MOKUAWEOWEO NORTHWEST WALL
       1  San Giovanni la Punta       3   100%      10.0 m  MOKUAWEOWEO NORTHWEST WALL

    Erupted in 3 trials  3,000.000 m³
    Hardened on the map  3,000.000 m³
    Left the map's edge      0.000 m³

    """
  with_tool(() => {
    write_file("deep", pit.replace("50", "100"))
    write_file("towns", towns)
    expect run_command("map --heights deep --plan towns --trials 3 -o map.svg")
      == CommandResult { stdout: expected }
    picture = viewer.view(read_file("map.svg") else panic("the map is saved"))
    words = picture.labels.map(label => label.words).join("|")
    expect words.contains("|WAIMANALO HOMES…|100%|")
      and words.contains("|San Giovanni la Punta|100%|")
    expect words.count("|10.0 m deep, mostly from MOKUAWEOWEO NORTHWEST…|") == 2
    expect words.count("MOKUAWEOWEO NO…, 1,000 m³") == 3
  })
}

test "a fissure across a bay opens on its capes, and not on the shore between them" {
  ground = """
    10 10 10 10 10
    10 10 10 10 10
    10 -5 -5 -5 10
    10 -5 -5 -5 10
    """
  plan = `
    {
      "cell_meters": 10,
      "sea_meters": 0,
      "vents": [{"name": "Rift", "x": 0, "y": 2, "to": {"x": 4, "y": 2}}],
      "eruptions": [{"cubic_meters": 200}],
      "villages": [
        {"name": "Shore", "x": 2, "y": 1, "radius_meters": 20},
        {"name": "Capes", "x": 2, "y": 1, "radius_meters": 23}
      ]
    }
    `
  expect map_of(ground, plan, 500) == printed("""
    Rank  Village  Buried  Share  Mean depth  Mostly from
       1  Capes       500   100%       2.0 m  Rift
       2  Shore         0     0%           -  -

    Erupted in 500 trials  100,000.000 m³
    Hardened on land       100,000.000 m³
    Entered the sea              0.000 m³
    Left the map's edge          0.000 m³
    """)
}

test "lava steps across a corner once it's above a ledge, but not through a wall" {
  plan = `
    {
      "cell_meters": 10,
      "vents": [{"name": "Maw", "x": 1, "y": 1}],
      "eruptions": [{"cubic_meters": 1000}],
      "villages": [
        {"name": "Top", "x": 1, "y": 1},
        {"name": "Ledge", "x": 2, "y": 1},
        {"name": "Pit", "x": 2, "y": 2}
      ]
    }
    `
  ground = """
    100 100 100 100
    100 50 51.9 100
    100 100 0 100
    100 100 100 100
    """
  over_ledge = """
    Rank  Village  Buried  Share  Mean depth  Mostly from
       1  Top         100   100%       2.0 m  Maw
       1  Pit         100   100%       8.0 m  Maw
       3  Ledge         0     0%           -  -
    """
  behind_wall = """
    Rank  Village  Buried  Share  Mean depth  Mostly from
       1  Top         100   100%      10.0 m  Maw
       2  Ledge         0     0%           -  -
       2  Pit           0     0%           -  -
    """
  totals = """
    Erupted in 100 trials  100,000.000 m³
    Hardened on the map    100,000.000 m³
    Left the map's edge          0.000 m³
    """
  for (height, rows) in [("51.9", over_ledge), ("100", behind_wall)] {
    expect map_of(ground.replace("51.9", height), plan, 100) == printed("{rows}\n\n{totals}")
  }
}
