import ./sample

fn axis(start: F64, is_center: Bool, cells: Int, cell_meters: F64) -> Axis {
  Axis {
    start: Coordinate.of(start) else panic("it's finite"),
    is_center,
    cells,
    cell_meters: Meters.of(cell_meters) else panic("it's in range"),
  }
}

fn meters(micrometers: Int) -> Coordinate {
  Coordinate.of(sample.decimal(micrometers, 6)) else panic("it's finite")
}

type Start = Int where -20_000_000_000 <= it <= 20_000_000_000
type Width = Int where 100 <= it <= 100_000
type Line = Int where 0 <= it <= 50

test "a point on a line is in the next cell, and a micrometer less is in the one before" (
  edge_millimeters: Start,
  cell_millimeters: Width,
  line: Line,
  is_center: Bool,
) {
  (edge, cell) = (1000 * edge_millimeters, 1000 * cell_millimeters)
  start = if is_center { edge + cell / 2 } else { edge }
  cells = axis(meters(start), is_center, 50, meters(cell))
  expect cells.cell_of(meters(edge + line * cell)) == if line < 50 { line } else { none }
  expect cells.cell_of(meters(edge + line * cell - 1)) == if line > 0 { line - 1 } else { none }
}

test "rounding doesn't move a point, however large or small the numbers are" {
  expect axis(0.0, false, 9, 0.1).cell_of(0.3) == 3
  expect axis(0.0, false, 9, 0.1).cell_of(-1e-300) is none
  expect axis(1e-300, false, 9, 10.0).cell_of(10.0) == 0
  expect axis(1e308, true, 9, 0.1).cell_of(1e308) == 0
  expect axis(-1e308, false, 9, 0.1).cell_of(1e308) is none
}

test "north is counted up from the last row" {
  placement = Placement { east: axis(100.0, false, 4, 10.0), north: axis(-30.0, false, 3, 10.0) }
  expect placement.spot_of(100.0, -30.0) == Spot { x: 0, y: 2 }
  expect placement.spot_of(139.9, -0.1) == Spot { x: 3, y: 0 }
  expect placement.spot_of(140.0, -15.0) is none and placement.spot_of(115.0, 0.0) is none
}
