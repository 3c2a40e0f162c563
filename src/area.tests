import random
import ./eruption { Lava }
import ./grid { Grid }
import ./sample

const origin = Spot { x: 0, y: 0 }

fn in_millimeters(radius: Int, cell: Int) -> Area {
  Area(
    origin,
    Spread.of(sample.decimal(radius, 3)) else panic("it's in range"),
    Meters.of(sample.decimal(cell, 3)) else panic("it's in range"),
  )
}

type Millimeters = Int where 100 <= it <= 100_000
type Steps = Int where 1 <= it <= 20

test "a center that's just a radius away is inside, and a millimeter more is outside" (
  cell: Millimeters,
  steps: Steps,
) {
  for (x, y, distance) in [(1, 0, 1), (0, -1, 1), (-3, 4, 5)] {
    spot = Spot { x: x * steps, y: y * steps }
    expect in_millimeters(distance * steps * cell, cell).has(spot)
    expect not in_millimeters(distance * steps * cell - 1, cell).has(spot)
  }
}

test "rounding doesn't move a cell in or out" {
  expect Area(origin, 0.3, 0.1).radius_squared == 9
  expect Area(origin, 0.299_999_999, 0.1).radius_squared == 8
  expect Area(origin, 10_000.0, 0.1).radius_squared == 10.pow(10)
  expect Area(origin, 1e6, 0.1).radius_squared == 10.pow(14)
  expect Area(origin, 9999.999_999_999, 10_000.0).radius_squared == 0
  expect Area(origin, 0.0, 0.1).radius_squared == 0
}

type Column = Int where 0 <= it < 12
type Row = Int where 0 <= it < 9
type Lobes = Int where 1 <= it <= 200

test "the deepest lava is found, whether the flow or the area is the larger" (
  x: Column,
  y: Row,
  lobes: Lobes,
  seed: Int,
) {
  var rng = random.new(seed)
  ground = sample.dry(Grid.filled_by(12, 9, _ => rng.below(30)))
  lava = Lava { lobe_liters: 10, tongue_cells: 6.0 }
  flow = eruption.on_new_field(ground, Spot { x: 7, y: 3 }, 10 * lobes, lava, rng)
  for radius_squared in [0, 1, 2, 3, 4, 5, 8, 9, 24, 25, 200] {
    inside = Grid.filled_by(12, 9, spot => {
      is_near = (spot.x - x).pow(2) + (spot.y - y).pow(2) <= radius_squared
      if is_near { flow.lava.at(spot) } else { 0 }
    })

    expect inside.cells.max() == Area { center: Spot { x, y }, radius_squared }.deepest(flow)
  }
}
