import ./grid { Grid }
import ./sample

const runny = Lava { lobe_liters: 100, tongue_cells: 8.0 }

fn erupted_on(ground: Grid<Int>, vent: Spot, liters: Int, seed: Int) -> Field {
  var field = Field.new(sample.dry(ground), vent)
  rng = random.new(seed)
  erupt(edit field, vent, liters, runny, rng)
  field
}

fn distance_in_steps(a: Spot, b: Spot) -> Int { (a.x - b.x).abs() + (a.y - b.y).abs() }

test "lava runs down a slope, whichever way it faces" {
  down = each(Direction.all)
  ground = Grid.filled_by(101, 101, spot => -300 * (spot.x * down.dx + spot.y * down.dy))
  vent = Spot { x: 50, y: 50 }
  field = erupted_on(ground, vent, 4000, each(0..5))
  expect field.buried.all(spot => ground.at(spot) <= ground.at(vent))
  expect field.buried.any(spot => distance_in_steps(spot, vent) >= 5)
}

test "the steeper of two ways is taken more often, but not always" {
  vent = Spot { x: 1, y: 1 }
  ground = Grid.of(3, 3, [9000, 9000, 9000, -900, 0, -1900, 9000, 9000, 9000])
  east = List
    .filled_by(1000, seed => erupted_on(ground, vent, 200, seed))
    .count(field => field.is_buried(Spot { x: 2, y: 1 }))
  expect 850 < east < 930  // Twice the drop is eight times as likely.
}

test "a crater fills before it spills, though its wall is only joined at the corners" {
  vent = Spot { x: 6, y: 6 }
  ground = Grid.filled_by(13, 13, spot => match distance_in_steps(spot, vent) {
    0..=2 => 0
    3 => 1000
    else => -5000
  })

  seed = each(0..10)

  // The crater's 13 cells hold 13,000 liters.
  expect erupted_on(ground, vent, 11_000, seed).buried.size == 13
  expect erupted_on(ground, vent, 16_000, seed).buried.any(spot => ground.at(spot) < 0)
}

test "lava doesn't creep up a slope that's gentler than a lobe is thick" {
  vent = Spot { x: 30, y: 30 }
  ground = Grid.filled_by(61, 61, spot => 10 * distance_in_steps(spot, vent))
  field = erupted_on(ground, vent, 20_000, each(0..10))
  expect field.buried.all(spot => ground.at(spot) < field.surface(vent))
}

type Small = Int where 1 <= it <= 6
type Liters = Int where 1 <= it <= 20_000

test "on any ground, all the lava is accounted for and earlier eruptions leave no trace" (
  columns: Small,
  rows: Small,
  liters: Liters,
  seed: Int,
) {
  var rng = random.new(seed)
  ground = Grid.filled_by(columns, rows, _ => 50 * rng.between(-10, 10))
  vent = Spot { x: rng.below(columns), y: rng.below(rows) }
  fresh = erupted_on(ground, vent, liters, seed)
  expect fresh.lava.cells.sum() + fresh.off_map == liters

  var used = erupted_on(ground, Spot { x: 0, y: 0 }, 5000, 1)
  same_rng = random.new(seed)
  erupt(edit used, vent, liters, runny, same_rng)
  expect used.lava == fresh.lava and used.off_map == fresh.off_map
}

// Runs south from a vent at its head, and falls 200 liters a cell. Its sides are far above the
// lava.
fn valley_floor(spot: Spot) -> Int {
  if 1 <= spot.x <= 3 and spot.y >= 1 { -200 * spot.y } else { 9000 }
}

test "a dam far below the vent holds until the lava behind it has piled over its crest" {
  // The dam is either straight, or slants so that its cells only meet at their corners.
  slant = each(0, 1)
  crest = -3000
  ground = Grid.filled_by(5, 40, spot => {
    if spot.y == 20 + slant * spot.x { max(crest, valley_floor(spot)) } else { valley_floor(spot) }
  })

  seed = each(0..5)
  var has_held = false, has_spilled = false
  for liters in 2000..=40_000 by 2000 {
    field = erupted_on(ground, Spot { x: 2, y: 1 }, liters, seed)
    behind = field.buried.filter(spot => spot.y == 19 + slant * spot.x)
    if field.buried.any(spot => spot.y >= 20 + slant * spot.x) {
      has_spilled = true
      expect behind.any(spot => field.surface(spot) > crest)
    } else if not behind.is_empty() {
      has_held = true
    }
  }

  expect has_held and has_spilled
}

test "a spur below the vent shelters the next valley, and lava goes around its end" {
  // The vent is at the head of the west valley. The east one is deeper, and they meet at y = 15.
  ground = Grid.filled_by(7, 40, spot => {
    if spot.x == 0 or spot.x == 6 or spot.y == 0 or (spot.x >= 3 and spot.y < 5) { return 9000 }
    -300 * spot.y + if spot.x == 3 and spot.y < 15 { 1400 } else if spot.x > 3 { -200 } else { 0 }
  })

  vent = Spot { x: 1, y: 1 }
  expect ground.at(Spot { x: 3, y: 6 }) < ground.at(vent)
  field = erupted_on(ground, vent, 12_000, each(0..10))
  expect not field.buried.any(spot => spot.x >= 3 and spot.y < 14)
  expect field.buried.any(spot => spot.x > 3)
}

test "a tongue that leaves the map takes the rest of its lava along, and no other" {
  // From the vent, one way leads over the west edge, and one as steep into a pit that holds it all.
  ground = Grid.of(4, 3, [9000, 9000, 9000, 9000, -9000, 0, -9000, 9000, 9000, 9000, 9000, 9000])
  (vent, edge, pit) = (Spot { x: 1, y: 1 }, Spot { x: 0, y: 1 }, Spot { x: 2, y: 1 })
  var field = Field.new(sample.dry(ground), vent)
  rng = random.new(each(0..10))
  erupt(edit field, vent, 5000, Lava { ..runny, tongue_cells: 1e18 }, rng)

  // The one tongue lays a lobe on the edge, and all that comes after it is gone.
  expect field.lava.at(vent) == 100 and field.lava.at(edge) == 100
  expect field.off_map == 4800 - field.lava.at(pit)
}

test "a tongue that breaks out on the map hardens there, however much lava has left" {
  // The vent can only feed a deep cell on the edge, and that can only feed what lies beyond.
  ground = sample.dry(Grid.of(3, 3, [9000, 9000, 9000, -9000, 0, 9000, 9000, 9000, 9000]))
  vent = Spot { x: 1, y: 1 }
  on_land = List.filled_by(1000, seed => {
    var field = Field.new(ground, vent)
    rng = random.new(seed)
    erupt(edit field, vent, 5000, Lava { ..runny, tongue_cells: 1.0 }, rng)
    field.on_land
  })

  // Each lobe breaks out of any earlier one, so after k lobes the vent's chance is 1 in k. On
  // average, 1 + (1 + 1/2 + ... + 1/49) = 5.48 of the 50 lobes stay on the map.
  expect 530 < on_land.sum() / 1000 < 566
}

test "a lobe is thinned to fit, down to a quarter of a whole one" {
  // The vent's first lobe stands at 100, so its one low neighbor has room for 99 less its ground.
  (neighbor, cells) = each((74, [100, 25]), (75, [200, 0]))
  ground = Grid.of(4, 3, [9000, 9000, 9000, 9000, 9000, 0, neighbor, 9000, 9000, 9000, 9000, 9000])
  var field = Field.new(sample.dry(ground), Spot { x: 1, y: 1 }), rng = random.new(1)
  field.swell_vent(100)
  _ = lay_lobe(edit field, :on_land(field.vent), 100, edit rng)
  expect field.lava.cells[5..7] == cells
}

test "the oldest lobes cool first" {
  lobes = List.filled_by(5, x => Lobe.on_land(Spot { x, y: 0 }))
  var warm = WarmLobes { lobes: Deque.of([]), limit: 3 }
  for lobe in lobes { warm.add(lobe) }
  expect warm.lobes.into_list() == lobes[2..]
}

type Side = Int where 2 <= it <= 7
type Rise = Int where -400 <= it <= 400

test "on an even slope, cutting the map changes nothing until a lobe steps over the cut" (
  columns: Side,
  rows: Side,
  eastward: Rise,
  southward: Rise,
  seed: Int,
) {
  // The wide map has one more cell on every side.
  cut = Grid.filled_by(columns, rows, spot => eastward * spot.x + southward * spot.y)
  wide = Grid.filled_by(
    columns + 2,
    rows + 2,
    spot => eastward * (spot.x - 1) + southward * (spot.y - 1),
  )

  var rng = random.new(seed)
  vent = Spot { x: rng.below(columns), y: rng.below(rows) }
  for liters in 100..=3000 by 100 {
    on_cut = erupted_on(cut, vent, liters, seed)
    on_wide = erupted_on(wide, Spot { x: vent.x + 1, y: vent.y + 1 }, liters, seed)
    inside =
      Grid.filled_by(columns, rows, spot => on_wide.lava.at(Spot { x: spot.x + 1, y: spot.y + 1 }))

    expect (on_cut.off_map == 0) == (inside.cells.sum() == liters)
    if on_cut.off_map == 0 { expect on_cut.lava == inside }
  }
}

test "a tongue that enters the sea takes the rest of its lava along, and the sea never fills" {
  // From the vent, the one way leads over a shore cell to a single cell of sea.
  ground =
    sample.coast(Grid.of(4, 3, [9000, 9000, 9000, 9000, 9000, 900, 400, 0, 9000, 9000, 9000, 9000]))
  lava = Lava { ..runny, tongue_cells: 1e18 }
  field = on_new_field(ground, Spot { x: 1, y: 1 }, 500_000, lava, random.new(each(0..5)))
  expect field.lava.cells[4..8] == [0, 100, 100, 0]
  expect field.in_sea == 499_800 and field.off_map == 0
}

test "a tongue that breaks out of the sea stays in it, and one that breaks out on land hardens" {
  // The vent can only feed a low shore cell, and that can only feed the sea.
  ground = sample.coast(Grid.of(4, 3, [
    90_000, 90_000, 90_000, 90_000, 90_000, 9000, 1, 0, 90_000, 90_000, 90_000, 90_000,
  ]))
  lava = Lava { ..runny, tongue_cells: 1.0 }
  flows = List.filled_by(
    1000,
    seed => on_new_field(ground, Spot { x: 1, y: 1 }, 5000, lava, random.new(seed)),
  )

  // As at the map's edge, 5.48 of the 50 lobes stay on land, on average.
  expect 530 < flows.sum(flow => flow.on_land) / 1000 < 566
  expect flows.all(flow => flow.on_land + flow.in_sea == 5000)
}

test "the sea is like land of its height until a lobe steps into it, and is never buried" (
  columns: Small,
  rows: Small,
  seed: Int,
) {
  var rng = random.new(seed)
  var levels = Grid.filled_by(columns, rows, _ => 150 * rng.between(-1, 2))
  vent = Spot { x: rng.below(columns), y: rng.below(rows) }
  levels.set(vent, -1)
  ground = sample.coast(levels)
  var wet = Field.new(ground, vent)
  for liters in reverse 1..30 {
    erupt(edit wet, vent, 100 * liters, runny, random.new(seed))
    dry = erupted_on(levels, vent, 100 * liters, seed)
    expect wet.lava.cells.sum() + wet.in_sea + wet.off_map == 100 * liters
    expect wet.buried.all(spot => levels.at(spot) != 0)
    expect (wet.in_sea > 0) == dry.buried.any(spot => levels.at(spot) == 0)
    if wet.in_sea == 0 { expect wet.lava == dry.lava }
  }
}

// A lean of even one degree adds up over a long flow, and draws a valley where there's none.
test "on average, lava runs straight down an even slope, whichever way it faces" {
  facing = F64(11 * each(0..33)).to_radians()
  (east, south) = (facing.cos(), facing.sin())
  ground = Grid.filled_by(3, 3, spot => {
    level = -100_000.0 * (east * F64(spot.x) + south * F64(spot.y))
    level.round().to_int() else panic("it's in range")
  })

  var field = Field.new(sample.dry(ground), Spot { x: 1, y: 1 }), rng = random.new(1)
  field.swell_vent(100)
  var downhill = 0.0, sideways = 0.0
  for _ in 0..100_000 {
    step = choose_direction(field, field.vent, 25, edit rng) else panic("there's a way down")
    downhill += east * F64(step.dx) + south * F64(step.dy)
    sideways += east * F64(step.dy) - south * F64(step.dx)
  }

  expect sideways.atan2(downhill).to_degrees().abs() < 0.5
}
