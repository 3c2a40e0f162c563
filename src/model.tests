// Some of the rules, worked out slowly, in meters and from every cell of the map.
import ./field { Field }
import ./grid { Grid, Spot }
import ./heights { Height }
import ./plan { Village }

// What a flow did to a village.
pub fn deepest(flow: Field, village: Village, cell_meters: F64) -> Int {
  var liters = 0
  for y in 0..flow.lava.rows {
    for x in 0..flow.lava.columns {
      (east, south) = (F64(x - village.x) * cell_meters, F64(y - village.y) * cell_meters)
      if (east * east + south * south).sqrt() <= village.radius_meters {
        liters = max(liters, flow.lava.at(Spot { x, y }))
      }
    }
  }

  liters
}

// Applies the rule for a sea cell to every cell, until nothing changes.
pub fn sea(heights: Grid<Height>, sea_meters: F64) -> Grid<Bool> {
  var found = heights.map(_ => false)
  loop {
    next = Grid.filled_by(heights.columns, heights.rows, spot => {
      heights.at(spot) <= sea_meters and [(0, 1), (1, 0), (0, -1), (-1, 0)].any(((dx, dy)) => {
        beside = Spot { x: spot.x + dx, y: spot.y + dy }
        not found.has(beside) or found.at(beside)
      })
    })

    if next == found { return found }
    found = next
  }
}
