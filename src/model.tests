// What a flow did to a village, worked out slowly, in meters and from every cell of the map.
import ./field { Field }
import ./grid { Spot }
import ./plan { Village }

pub fn deepest(flow: Field, village: Village, cell_meters: F64) -> Int {
  var liters = 0
  for y in 0..flow.lava.rows {
    for x in 0..flow.lava.columns {
      (east, south) = (F64(x - village.x) * cell_meters, F64(y - village.y) * cell_meters)
      if (east * east + south * south).sqrt() <= village.radius_meters {
        liters = max(liters, flow.lava.at(Spot { x, y }))
      }
    }
  }

  liters
}
