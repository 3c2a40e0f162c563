// Traces the outline of the part of a grid that's at or above some level.
import ./grid { Grid, Spot }

// Outlines are in tenths of a cell, from the map's north-west corner.
pub const units_per_cell = 10
pub data Point { x: Int, y: Int }

// A place where the outline passes between a cell that's inside it and a neighbor that isn't.
data Crossing { inner: Spot, dx: Int, dy: Int }

// The edge's values are repeated for one more cell, so that an outline that meets the edge closes
// outside the map, where it can be clipped.
fn value_at(values: Grid<F64>, spot: Spot) -> F64 {
  if not (-1 <= spot.x <= values.columns and -1 <= spot.y <= values.rows) { return -F64.infinity() }
  values.at(values.nearest(spot))
}

fn Crossing.outer(self) -> Spot { Spot { x: @inner.x + @dx, y: @inner.y + @dy } }

// The outline never touches a cell's center, so each center is clearly on its own side.
fn Crossing.point(self, values: Grid<F64>, level: F64) -> Point {
  high = value_at(values, @inner)
  share = (high - level) / (high - value_at(values, @outer()))
  offset = (share * F64(units_per_cell)).round().to_int_clamped(1, units_per_cell - 1)
  center = center_of(@inner)
  Point { x: center.x + offset * @dx, y: center.y + offset * @dy }
}

// Goes clockwise. Cells that touch at a corner are joined, so a thin diagonal flow is drawn whole.
fn Crossing.next(self, values: Grid<F64>, level: F64) -> Crossing {
  ahead = Crossing { ..self, inner: Spot { x: @inner.x - @dy, y: @inner.y + @dx } }
  if value_at(values, ahead.outer()) >= level {
    Crossing { inner: ahead.outer(), dx: @dy, dy: -@dx }
  } else if value_at(values, ahead.inner) >= level {
    ahead
  } else {
    Crossing { inner: @inner, dx: -@dy, dy: @dx }
  }
}

pub fn center_of(spot: Spot) -> Point {
  Point {
    x: spot.x * units_per_cell + units_per_cell / 2,
    y: spot.y * units_per_cell + units_per_cell / 2,
  }
}

// Returns closed loops. Those around holes run the other way, so they can be filled as one shape.
pub fn outlines(values: Grid<F64>, level: F64) -> List<List<Point>> {
  var loops = List<List<Point>>()

  // Every loop passes west of some cell, so only those crossings are searched and remembered.
  var traced = Set<Spot>()
  for y in -1..=values.rows {
    var was_inside = false
    for x in -1..=values.columns {
      start = Crossing { inner: Spot { x, y }, dx: -1, dy: 0 }
      is_inside = value_at(values, start.inner) >= level
      if is_inside and not was_inside and not traced.has(start.inner) {
        loops.push(trace_loop(values, level, start, edit traced))
      }

      was_inside = is_inside
    }
  }

  loops
}

fn trace_loop(
  values: Grid<F64>,
  level: F64,
  start: Crossing,
  edit traced: Set<Spot>,
) -> List<Point> {
  var points = List<Point>(), crossing = start
  loop {
    if crossing.dx == -1 { traced.add(crossing.inner) }
    points.push(crossing.point(values, level))
    crossing = crossing.next(values, level)
    if crossing == start { return points }
  }
}

// The outlines as the `d` of an SVG path.
pub fn path(values: Grid<F64>, level: F64) -> Text {
  var text = ""
  for points in outlines(values, level) {
    text.add("M{points[0].x} {points[0].y}l")
    for index in 1..points.size {
      text.add(" {points[index].x - points[index - 1].x} {points[index].y - points[index - 1].y}")
    }

    text.add("z\n")
  }

  text.replace(" -", "-")
}
