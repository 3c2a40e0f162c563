import random

// How many times the loops wind around a point, counted along a ray to the east. SVG fills a point
// unless this is 0.
fn winding(loops: [List<Point>], at: Point) -> Int {
  var turns = 0
  for points in loops {
    for index, a in points {
      b = points[(index + 1) % points.size]
      side = (b.x - a.x) * (at.y - a.y) - (at.x - a.x) * (b.y - a.y)
      if a.y <= at.y < b.y and side > 0 { turns += 1 }
      if b.y <= at.y < a.y and side < 0 { turns -= 1 }
    }
  }

  turns
}

type Side = Int where 1 <= it <= 9

test "the outlines hold just the cells that reach the level" (
  columns: Side,
  rows: Side,
  seed: Int,
) {
  var rng = random.new(seed)
  values = Grid.filled_by(columns, rows, _ => F64(rng.below(4)))
  for level in [0.0, 0.5, 2.0, 3.0, 3.5] {
    loops = outlines(values, level)
    for index, value in values.cells {
      expect winding(loops, center_of(values.spot_at(index))) == if value >= level { 1 } else { 0 }
    }
  }
}

test "the outline passes where the level is, between two cells" {
  peak = Grid.of(3, 3, [0.0, 0.0, 0.0, 0.0, 10.0, 5.0, 0.0, 0.0, 0.0])
  expect path(peak, 7.0) == "M12 15l 3-3 6 3-6 3z\n"
  expect path(peak, 11.0) == ""
}
