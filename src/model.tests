// Some of the rules, worked out slowly, in meters and from every cell of the map.
import ./field { Field }
import ./grid { Grid, Spot }
import ./heights { Height }
import ./plan { Village }

// What a flow did to a village.
pub fn deepest(flow: Field, village: Village, cell_meters: F64) -> Int {
  var liters = 0
  for y in 0..flow.lava.rows {
    for x in 0..flow.lava.columns {
      (east, south) = (F64(x - village.spot.x) * cell_meters, F64(y - village.spot.y) * cell_meters)
      if (east * east + south * south).sqrt() <= village.radius_meters {
        liters = max(liters, flow.lava.at(Spot { x, y }))
      }
    }
  }

  liters
}

// Applies the rule for a sea cell to every cell, until nothing changes.
pub fn sea(heights: Grid<Height>, sea_meters: F64) -> Grid<Bool> {
  var found = heights.map(_ => false)
  loop {
    next = Grid.filled_by(heights.columns, heights.rows, spot => {
      heights.at(spot) <= sea_meters and [(0, 1), (1, 0), (0, -1), (-1, 0)].any(((dx, dy)) => {
        beside = Spot { x: spot.x + dx, y: spot.y + dy }
        not found.has(beside) or found.at(beside)
      })
    })

    if next == found { return found }
    found = next
  }
}

// The column and row of each point between two cells' centers. A cell has its west and south sides.
pub fn fissure_cells(a: Spot, b: Spot) -> List<(Int, Int)> {
  n = max((a.x - b.x).abs(), (a.y - b.y).abs())
  List.filled_by(n + 1, i => {
    east = F64(a.x) + 0.5 + F64(i * (b.x - a.x)) / F64(n)
    south = F64(a.y) + 0.5 + F64(i * (b.y - a.y)) / F64(n)
    var x = 0, y = 0
    while F64(x + 1) <= east { x += 1 }
    while F64(y + 1) < south { y += 1 }
    (x, y)
  })
}
