// Map coordinates, which are meters east and north of a survey's origin.
import big { Integer }
import ./grid { Spot }
import ./units { Meters }

pub type Coordinate = F64 where it.is_finite()

// The line of a grid's cells from west to east, or from south to north.
pub data Axis {
  start: Coordinate,  // The first cell's outer edge, or else its center.
  is_center: Bool,
  cells: Int,
  cell_meters: Meters,
}

pub fn Axis.low_edge(self) -> F64 {
  if @is_center { @start - @cell_meters / 2.0 } else { @start }
}

pub fn Axis.high_edge(self) -> F64 { @low_edge() + F64(@cells) * @cell_meters }

// The multiples of a step that lie on the axis, in order.
pub fn Axis.multiples(self, millimeters: Int) -> List<F64> {
  step = F64(millimeters)
  first = (1000.0 * @low_edge() / step).ceil()
  most =
    (1000.0 * F64(@cells) * @cell_meters / step).to_int() else panic("a grid has few enough cells")
  List
    .filled_by(most + 1, i => (first + F64(i)) * step / 1000.0)
    .filter(meters => @low_edge() <= meters <= @high_edge())
}

// The decimal that a number was written as, in units so small that any F64 is a whole, even number
// of them.
fn exactly(number: F64) -> Integer {
  (digits, exponent) = number.decimal_digits() else panic("the number is finite")
  Integer.from_int(10).pow(401 + exponent).mul_int(digits)
}

// A point on a line is in the higher cell. Floats would get that wrong, as 0.3 / 0.1 comes out just
// under 3.
fn Axis.cell_of(self, point: Coordinate) -> Int? {
  width = exactly(@cell_meters)
  edge = if @is_center { exactly(@start).sub(width.shr(1)) } else { exactly(@start) }
  division = exactly(point).sub(edge).div_rem_floor(width) else panic("a cell has a width")
  cell = try division.quotient.to_int()
  if 0 <= cell < @cells { cell } else { none }
}

// Where a survey grid lies.
pub data Placement { east: Axis, north: Axis }

pub fn Placement.cell_meters(self) -> Meters { @east.cell_meters }

// The cell that holds a point, or none if it's off the map.
pub fn Placement.spot_of(self, east: Coordinate, north: Coordinate) -> Spot? {
  claim if result is some(spot) { 0 <= spot.x < @east.cells and 0 <= spot.y < @north.cells }

  Spot { x: try @east.cell_of(east), y: @north.cells - 1 - try @north.cell_of(north) }
}
