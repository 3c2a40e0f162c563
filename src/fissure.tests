import ./model

fn cells_between(a: Spot, b: Spot) -> List<(Int, Int)> {
  fissure = Fissure.between(a, b) else panic("the ends differ")
  List.filled_by(fissure.steps() + 1, step => fissure.cell(step)).map(cell => (cell.x, cell.y))
}

test "a point on a line is in the cell east or north of it, whichever way the fissure leans" {
  middle = Spot { x: 2, y: 2 }
  expect cells_between(middle, Spot { x: 4, y: 3 }) == [(2, 2), (3, 2), (4, 3)]
  expect cells_between(middle, Spot { x: 4, y: 1 }) == [(2, 2), (3, 1), (4, 1)]
  expect cells_between(middle, Spot { x: 3, y: 4 }) == [(2, 2), (3, 3), (3, 4)]
  expect cells_between(middle, Spot { x: 1, y: 4 }) == [(1, 4), (2, 3), (2, 2)]
}

test "a fissure has the cells that hold its evenly spaced points, from either end" {
  (a, b) = (Spot { x: 8, y: 7 }, Spot { x: each(0..15), y: each(0..15) })
  expect Fissure.between(a, b) == Fissure.between(b, a)
  if a == b {
    expect Fissure.between(a, b) is none
  } else {
    expect cells_between(a, b).sorted() == model.fissure_cells(a, b).sorted()
  }
}

test "a 3 km rift on 50 m cells has 61 of them" {
  expect Set.of(cells_between(Spot { x: 176, y: 159 }, Spot { x: 196, y: 219 })).size == 61
}
