import random
import ./model
import ./sample

fn sketch(terrain: Terrain) -> List<Text> {
  terrain.sea.cells.chunks(terrain.sea.columns)
    .map(row => row.map(is_sea => if is_sea { "~" } else { "." }).join(""))
}

test "the sea comes in from the edge, up to its level, and not through a corner" {
  given = heights.parse("""
    9 9   9 9  9   9
    9 -40 9 2  -70 2
    0 9   9 2  9   9
    9 9   9 2.1 9  9
    """)
  terrain = Terrain(given, 2.0)
  expect sketch(terrain) == ["......", "...~~~", "~..~..", "......"]
  expect terrain.heights.cells[6..13] == [9.0, -40.0, 9.0, 2.0, 2.0, 2.0, 2.0]
}

test "without a level there's no sea, however low the ground is" {
  given = heights.parse("-9000 0\n5 -1")
  expect sketch(Terrain(given)) == ["..", ".."] and Terrain(given).heights == given
}

test "a missing height has to be sea, and the first that isn't is named" {
  given = Grid<Height?>.of(4, 4, [
    9.0,
    9.0,
    9.0,
    none,
    9.0,
    9.0,
    none,
    9.0,
    9.0,
    none,
    3.0,
    3.0,
    9.0,
    9.0,
    9.0,
    9.0,
  ])
  expect Terrain.with_gaps(given, none) fails Gap { spot: Spot { x: 3, y: 0 } }
  expect Terrain.with_gaps(given, each(-9000.0, 2.9)) fails Gap { spot: Spot { x: 2, y: 1 } }
  expect sketch(Terrain.with_gaps(given, 3.0)) == ["...~", "..~.", ".~~~", "...."]
}

type Side = Int where 1 <= it <= 9

test "on any ground, the sea is what the rule makes it" (columns: Side, rows: Side, seed: Int) {
  var rng = random.new(seed)
  given = sample.land(columns, rows, _ => rng.below(5)).heights
  terrain = Terrain(given, 2.0)
  expect terrain.sea == model.sea(given, 2.0)
  for index, is_sea in terrain.sea.cells {
    expect terrain.heights.cells[index] == if is_sea { 2.0 } else { given.cells[index] }
  }
}
