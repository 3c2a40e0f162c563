// Where a fissure opens, and how often.
import server/scenarios
import ../main { burials_of, map_of, pit, printed, refusal }
import ./sea { rock, rock_plan }

with scenarios

const rift = `{"name": "Rift", "x": 1, "y": 2, "to": {"x": 5, "y": 2}}`
const wide_rift = `{"name": "Rift", "x": 2, "y": 3, "to": {"x": 4, "y": 3}, "spread_meters": 10}`

fn plateau(columns: Int, rows: Int) -> Text { "{"100 ".repeat(columns).trim()}\n".repeat(rows) }

fn surveyed_plateau() -> Text {
  "ncols 4\nnrows 5\nxllcorner 500000\nyllcorner 4000000\ncellsize 10\n{plateau(4, 5)}"
}

// Each eruption is one lobe, so it buries just the cell where it opens.
fn one_lobe_plan(vents: Str, villages: Str = "") -> Text {
  """
    \{
      "cell_meters": 10,
      "vents": [{vents}],
      "eruptions": [\{"cubic_meters": 200}],
      "villages": [{villages}]
    }
    """
}

// The table's counts for villages of no radius on these cells.
fn burials_on(cells: [(Int, Int)], ground: Str, vents: Str, trials: Int) -> List<Int> {
  villages: List<Text> = cells.map(((x, y)) => "\{\"name\": \"{x}/{y}\", \"x\": {x}, \"y\": {y}}")
  output = map_of(ground, one_lobe_plan(vents, villages.join(",")), trials).stdout
  cells.map(((x, y)) => burials_of("{x}/{y}", output))
}

test "a fissure opens along its line, and not beside or beyond it" {
  villages = `
    {"name": "Before", "x": 0, "y": 2},
    {"name": "Along", "x": 3, "y": 2, "radius_meters": 20},
    {"name": "Beside", "x": 3, "y": 1},
    {"name": "Beyond", "x": 6, "y": 2}
    `
  expect map_of(plateau(7, 5), one_lobe_plan(rift, villages), 500) == printed("""
    Rank  Village  Buried  Share  Mean depth  Mostly from
       1  Along       500   100%       2.0 m  Rift
       2  Before        0     0%           -  -
       2  Beside        0     0%           -  -
       2  Beyond        0     0%           -  -

    Erupted in 500 trials  100,000.000 m³
    Hardened on the map    100,000.000 m³
    Left the map's edge          0.000 m³
    """)
}

test "a fissure's point between two rows is in the north one" {
  vents = `
    {"name": "Rift", "x": 1, "y": 1, "to": {"x": 3, "y": 2}},
    {"name": "Rift", "x": 3, "y": 2, "to": {"x": 1, "y": 1}}
    `
  villages = `
    {"name": "Along", "x": 2, "y": 1, "radius_meters": 15},
    {"name": "SouthOfTie", "x": 2, "y": 2},
    {"name": "NorthEast", "x": 3, "y": 1},
    {"name": "SouthWest", "x": 1, "y": 2}
    `
  expect map_of(plateau(5, 4), one_lobe_plan(vents, villages), 500) == printed("""
    Rank  Village     Buried  Share  Mean depth  Mostly from
       1  Along          500   100%       2.0 m  Rift
       2  SouthOfTie       0     0%           -  -
       2  NorthEast        0     0%           -  -
       2  SouthWest        0     0%           -  -

    Erupted in 500 trials  100,000.000 m³
    Hardened on the map    100,000.000 m³
    Left the map's edge          0.000 m³
    """)
}

test "a fissure's point between two columns is in the east one" {
  vents = `
    {"name": "Rift", "east": 500011, "north": 4000039, "to": {"east": 500020, "north": 4000010}},
    {"name": "Rift", "x": 2, "y": 3, "to": {"east": 500010, "north": 4000030}}
    `
  villages = `
    {"name": "Along", "x": 2, "y": 2, "radius_meters": 15},
    {"name": "WestOfTie", "x": 1, "y": 2},
    {"name": "NorthEast", "x": 2, "y": 1},
    {"name": "SouthWest", "x": 1, "y": 3}
    `
  expect map_of(surveyed_plateau(), one_lobe_plan(vents, villages), 500) == printed("""
    Rank  Village    Buried  Share  Mean depth  Mostly from
       1  Along         500   100%       2.0 m  Rift
       2  WestOfTie       0     0%           -  -
       2  NorthEast       0     0%           -  -
       2  SouthWest       0     0%           -  -

    Erupted in 500 trials  100,000.000 m³
    Hardened on the map    100,000.000 m³
    Left the map's edge          0.000 m³
    """)
}

test "a fissure across a bay opens on its capes, and not on the shore between them" {
  ground = """
    10 10 10 10 10
    10 10 10 10 10
    10 -5 -5 -5 10
    10 -5 -5 -5 10
    """
  plan = `
    {
      "cell_meters": 10,
      "sea_meters": 0,
      "vents": [{"name": "Rift", "x": 0, "y": 2, "to": {"x": 4, "y": 2}}],
      "eruptions": [{"cubic_meters": 200}],
      "villages": [
        {"name": "Shore", "x": 2, "y": 1, "radius_meters": 20},
        {"name": "Capes", "x": 2, "y": 1, "radius_meters": 23}
      ]
    }
    `
  expect map_of(ground, plan, 500) == printed("""
    Rank  Village  Buried  Share  Mean depth  Mostly from
       1  Capes       500   100%       2.0 m  Rift
       2  Shore         0     0%           -  -

    Erupted in 500 trials  100,000.000 m³
    Hardened on land       100,000.000 m³
    Entered the sea              0.000 m³
    Left the map's edge          0.000 m³
    """)
}

test "each of a fissure's cells is as likely as another" {
  counts = burials_on([(1, 2), (2, 2), (3, 2), (4, 2), (5, 2)], plateau(7, 5), rift, 10_000)
  expect counts.all(count => 1800 <= count <= 2200) and counts.sum() == 10_000
}

test "a fissure's weight is for its whole length" {
  vents = rift + `, {"name": "Maw", "x": 3, "y": 4}`
  expect 4750 <= burials_on([(3, 4)], plateau(7, 5), vents, 10_000)[0] <= 5250
}

test "a fissure's spread reaches no further than from one of its cells" {
  villages = `
    {"name": "Around", "x": 3, "y": 3, "radius_meters": 20},
    {"name": "Corner", "x": 5, "y": 2},
    {"name": "TwoNorth", "x": 3, "y": 1},
    {"name": "TwoBeyond", "x": 6, "y": 3}
    `
  expect map_of(plateau(7, 7), one_lobe_plan(wide_rift, villages), 500) == printed("""
    Rank  Village    Buried  Share  Mean depth  Mostly from
       1  Around        500   100%       2.0 m  Rift
       2  Corner          0     0%           -  -
       2  TwoNorth        0     0%           -  -
       2  TwoBeyond       0     0%           -  -

    Erupted in 500 trials  100,000.000 m³
    Hardened on the map    100,000.000 m³
    Left the map's edge          0.000 m³
    """)
}

test "a fissure's spread is measured from the cell that was picked" {
  counts = burials_on([(3, 3), (5, 3)], plateau(7, 7), wide_rift, 15_000)
  expect 2750 <= counts[0] <= 3250 and 850 <= counts[1] <= 1150
}

// These counts are the seed's, so they show any change to how an opening is drawn.
test "a fissure with a wide spread finds the few rocks in a sea" {
  rocks = [(0, 0), (29, 0), (14, 15), (15, 15), (29, 29)]
  rows = List.filled_by(30, y => {
    List.filled_by(30, x => if rocks.has((x, y)) { "9" } else { "0" }).join(" ")
  })

  plan = `
    {
      "cell_meters": 10,
      "sea_meters": 0,
      "vents": [{"name": "Rift", "x": 29, "y": 29, "to": {"x": 0, "y": 0}, "spread_meters": 250}],
      "eruptions": [{"cubic_meters": 150, "weight": 3}, {"cubic_meters": 100}],
      "villages": [
        {"name": "NorthWest", "x": 0, "y": 0},
        {"name": "SouthEast", "x": 29, "y": 29},
        {"name": "MidWest", "x": 14, "y": 15},
        {"name": "MidEast", "x": 15, "y": 15},
        {"name": "NorthEast", "x": 29, "y": 0}
      ]
    }
    `
  expect map_of(rows.join("\n"), plan, 3000) == printed("""
    Rank  Village    Buried  Share  Mean depth  Mostly from
       1  MidEast       856  28.5%       1.4 m  Rift
       2  MidWest       846  28.2%       1.4 m  Rift
       3  SouthEast     566  18.9%       1.4 m  Rift
       4  NorthWest     543  18.1%       1.4 m  Rift
       5  NorthEast     189   6.3%       1.3 m  Rift

    Erupted in 3,000 trials  410,600.000 m³
    Hardened on land         410,600.000 m³
    Entered the sea                0.000 m³
    Left the map's edge            0.000 m³
    """)
}

test "a vent whose far end is its own cell is an ordinary vent" {
  plan = `
    {
      "cell_meters": 10,
      "vents": [{"name": "Maw", "x": 1, "y": 1, "to": {"x": 1, "y": 1}}],
      "eruptions": [{"cubic_meters": 1000}],
      "villages": [{"name": "Pit", "x": 1, "y": 1}, {"name": "Rim", "x": 2, "y": 1}]
    }
    `
  expect map_of(pit.replace("50", "100"), plan, 3) == printed("""
    Rank  Village  Buried  Share  Mean depth  Mostly from
       1  Pit           3   100%      10.0 m  Maw
       2  Rim           0     0%           -  -

    Erupted in 3 trials  3,000.000 m³
    Hardened on the map  3,000.000 m³
    Left the map's edge      0.000 m³
    """)
}

test "a far end is refused if it's off the map, muddled or in the sea" {
  overlong = `{"name": "Overlong", "x": 1, "y": 2, "to": {"x": 7, "y": 2}}`
  muddled = `{"name": "Muddled", "x": 1, "y": 1, "to": {"x": 2, "north": 4000010}}`
  adrift = rock_plan.replace(`"spread_meters"`, `"to": {"x": 3, "y": 1}, "spread_meters"`)
  expect map_of(plateau(7, 5), one_lobe_plan(overlong), 1) == refusal(
    `plan.json: "Overlong (far end)" at x 7, y 2 is off the map, where x is 0 to 6 and y is 0 to 4`
  )
  expect map_of(surveyed_plateau(), one_lobe_plan(muddled), 1)
    == refusal(`plan.json: "Muddled (far end)" needs either x and y, or east and north`)
  expect map_of(rock, adrift, 1) == refusal(`plan.json: "Maw (far end)" at x 3, y 1 is in the sea`)
}
