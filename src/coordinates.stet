// Map coordinates, which are meters east and north of a survey's origin.
import ./plan { Meters }

pub type Coordinate = F64 where it.is_finite()

// The line of a grid's cells from west to east, or from south to north.
pub data Axis {
  start: Coordinate,  // The first cell's outer edge, or else its center.
  is_center: Bool,
  cells: Int,
  cell_meters: Meters,
}

// Where a survey grid lies.
pub data Placement { east: Axis, north: Axis }

pub fn Placement.cell_meters(self) -> Meters { @east.cell_meters }
