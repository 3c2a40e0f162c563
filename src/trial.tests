import ./grid { Grid }
import ./heights
import ./model
import ./plan { Eruption }
import ./sample { valley_plan }
import ./units { Spread }

test "a vent opens anywhere in its spread that's on the map" {
  var rng = random.new(1)
  vent = Vent { name: "Maw", spot: Spot { x: 0, y: 1 }, spread_meters: 20.0 }
  openings =
    List.filled_by(200, _ => choose_opening(sample.dry(Grid.filled(9, 9, 0)), vent, 10.0, edit rng))
  expect Set.of(openings.map(spot => (spot.x, spot.y)))
    == Set.of([(0, 0), (1, 0), (0, 1), (1, 1), (2, 1), (0, 2), (1, 2), (0, 3)])
}

test "a vent opens only on land in its spread, and on each cell as often as another" {
  ground = sample.coast(Grid.of(6, 4, [
    0, 0, 0, 0, 0, 0, 0, 1, 0, 1, 1, 0, 0, 0, 0, 1, 0, 0, 0, 0, 1, 0, 0, 0,
  ]))
  var rng = random.new(1)
  vent = Vent { name: "Maw", spot: Spot { x: 3, y: 1 }, spread_meters: 20.0 }
  openings = List.filled_by(4000, _ => choose_opening(ground.value, vent, 10.0, edit rng))
  counts =
    [(1, 1), (3, 1), (4, 1), (3, 2)].map(((x, y)) => openings.count(spot => spot == Spot { x, y }))
  expect counts.sum() == 4000 and counts.all(count => 900 < count < 1100)
}

type Millimeters = Int where 100 <= it <= 100_000
type Steps = Int where 1 <= it <= 5

test "on cells of any size, a vent opens on just the land that's within its spread" (
  cell: Millimeters,
  steps: Steps,
  is_fissure: Bool,
  seed: Int,
) {
  var rng = random.new(seed)
  ends = [Spot { x: 1, y: 0 }, Spot { x: if is_fissure { 0 } else { 1 }, y: 0 }]
  levels = Grid.filled_by(7, 6, spot => if ends.has(spot) { 1 } else { rng.below(4) })
  ground = sample.coast(levels)
  cell_meters = Meters.of(sample.decimal(cell, 3)) else panic("it's in range")
  for spread in [steps * cell, steps * cell - 1] {
    spread_meters = Spread.of(sample.decimal(spread, 3)) else panic("it's in range")
    vent = Vent { name: "Maw", spot: Spot { x: 1, y: 0 }, to: ends[1], spread_meters }
    var opened = levels.map(_ => false)
    for _ in 0..2000 {
      opened.set(choose_opening(ground.value, vent, cell_meters, edit rng), true)
    }

    is_within = Grid.filled_by(7, 6, spot => {
      squared = ends.map(end => (spot.x - end.x).pow(2) + (spot.y - end.y).pow(2))
      levels.at(spot) != 0 and squared.any(cells => cells * cell * cell <= spread * spread)
    })

    expect opened == is_within
  }
}

test "a vent with a wide spread finds a lone rock in a wide sea at once" {
  rock = Spot { x: 200, y: 300 }
  ground = sample.coast(Grid.filled_by(500, 500, spot => if spot == rock { 1 } else { 0 }))
  var rng = random.new(1)
  vent = Vent { name: "Rock", spot: rock, spread_meters: 1e6 }
  for _ in 0..100_000 {
    expect choose_opening(ground.value, vent, 10.0, edit rng) == rock
  }
}

type Reach = Int where 1 <= it <= 220

test "however little land a spread has, it's found at once, and each cell as often as another" (
  reach: Reach,
  seed: Int,
) {
  // The sea has a few reefs, some of which share a row.
  var rng = random.new(seed), levels = Grid.filled(150, 150, 0)
  reefs = List.filled_by(6, _ => Spot { x: rng.below(148), y: 49 * rng.below(4) })
  for reef in reefs {
    for x in reef.x..=reef.x + rng.below(3) { levels.set(Spot { x, y: reef.y }, 1) }
  }

  ground = sample.coast(levels)
  spread_meters = Spread.of(F64(10 * reach)) else panic("it's in range")
  vent = Vent { name: "Maw", spot: reefs[0], spread_meters }
  var counts = Map<Spot, Int>()
  for index, level in levels.cells {
    spot = levels.spot_at(index)
    is_within = (spot.x - vent.spot.x).pow(2) + (spot.y - vent.spot.y).pow(2) <= reach * reach
    if level != 0 and is_within { counts[spot] = 0 }
  }

  // The random numbers that it uses up are a measure of its work.
  var earlier = copy rng, draws = 0
  openings = 100 * counts.size
  for _ in 0..openings {
    counts[choose_opening(ground.value, vent, 10.0, edit rng)] += 1
  }

  next = rng.next()
  while earlier.next() != next { draws += 1 }
  expect draws / openings <= levels.columns + levels.rows
  expect counts.all((_, count) => 45 < count < 165)
}

type Line = Int where 0 <= it <= 8

test "with no spread, a fissure opens on all of its cells and on no others" (
  x: Line,
  y: Line,
  end: (Line, Line),
  seed: Int,
) {
  var rng = random.new(seed)
  (ground, to) = (sample.dry(Grid.filled(9, 9, 0)), Spot { x: end.0, y: end.1 })
  vent = Vent { name: "Rift", spot: Spot { x, y }, to }
  openings = List.filled_by(400, _ => choose_opening(ground, vent, 10.0, edit rng))
  cells: List<(Int, Int)> = if to == vent.spot {
    [(to.x, to.y)]
  } else {
    model.fissure_cells(vent.spot, to)
  }

  expect Set.of(openings.map(spot => (spot.x, spot.y))) == Set.of(cells)
}

// The claims about trials take these helpers as given, so they're checked against numbers by hand.
test "meters become the nearest liter on a cell, and each height stays in its place" {
  plan = Plan { ..valley_plan(), cell_meters: 2.0, lobe_meters: 0.5, tongue_meters: 30.0 }
  expect lava_of(plan) == Lava { lobe_liters: 2000, tongue_cells: 15.0 }
  expect ground_of(Terrain(heights.parse("1 -2 0\n0.0001 0.0002 -0.0002")), plan).levels
    == Grid.of(3, 2, [4000, -8000, 0, 0, 1, -1])
}

test "vents and sizes are picked by their weights, and apart from each other" {
  plan = Plan {
    ..valley_plan(),
    eruptions: [Eruption { cubic_meters: 1.0 }, Eruption { cubic_meters: 2.0, weight: 4.0 }],
  }

  ground = sample.dry(Grid.filled(21, 30, 0))
  trials = List.filled_by(10_000, number => choose_trial(ground, plan, 1, number))
  expect trials.all(trial => trial.opening == plan.vents[trial.vent].spot)
  for (vent, liters, expected) in [
    (0, 1000, 1500),
    (0, 2000, 6000),
    (1, 1000, 500),
    (1, 2000, 2000),
  ] {
    found = trials.count(trial => trial.vent == vent and trial.liters == liters)
    expect (found - expected).abs() < 150
  }
}

test "no two trials share their random numbers, even with seeds that are next to each other" {
  var draws = Set<Int>()
  for seed in 0..20 {
    for number in 0..20 {
      var rng = choose_trial(sample.dry(Grid.filled(21, 30, 0)), valley_plan(), seed, number).rng
      draws.add(rng.below(1 << 60))
    }
  }

  expect draws.size == 400
}
