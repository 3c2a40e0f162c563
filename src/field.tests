import ./sample

const corner = Spot { x: 0, y: 0 }

fn field_on(columns: Int, levels: List<Int>) -> Field {
  Field.new(sample.dry(Grid.of(columns, levels.size / columns, levels)), corner)
}

test "a lobe stays below its parent, and hardens into terrain" {
  var field = field_on(3, [100, 90, 80])
  field.swell_vent(10)
  expect field.room(corner, :east) == 19
  expect field.bud(corner, :east, 15) == :on_land(Spot { x: 1, y: 0 })
  expect field.room(corner, :east) == 4
  expect field.lava.cells == [10, 15, 0] and field.on_land == 25
  expect field.feeder(Spot { x: 1, y: 0 }) == corner and field.feeder(corner) is none
}

test "a ridge holds until the lava is above it, even where it only touches at a corner" {
  var field = field_on(2, [0, 50, 70, -100])
  field.swell_vent(50)
  expect field.room(corner, :east) == 0 and field.room(corner, :south_east) == 0
  field.swell_vent(2)
  expect field.room(corner, :east) == 1 and field.room(corner, :south_east) == 151
  expect field.room(corner, :south) == 0
}

test "lava that goes over the edge is counted" {
  var field = field_on(1, [7])
  field.swell_vent(10)
  :off_map(exit) = field.bud(corner, each(Direction.all), 9) else panic("every way leads off")
  expect exit.last_cell == corner
  field.drain(exit, 5)
  expect field.on_land == 10 and field.off_map == 14
}

test "lava that steps down into the sea is counted, and doesn't harden" {
  var field = Field.new(sample.coast(Grid.of(2, 1, [7, 0])), corner)
  field.swell_vent(10)
  :in_sea(exit) = field.bud(corner, :east, 9) else panic("the sea is to the east")
  expect exit.last_cell == corner
  field.sink(exit, 5)
  expect field.on_land == 10 and field.in_sea == 14 and field.off_map == 0
  expect field.lava.cells == [10, 0] and field.room(corner, :east) == 16
}

test "a reset leaves the original ground" {
  var field = field_on(2, [9, 5])
  field.swell_vent(10)
  _ = field.bud(corner, :east, 3)
  _ = field.bud(corner, :west, 3)
  field.reset(Spot { x: 1, y: 0 })
  expect field.lava.cells == [0, 0] and field.ground.levels.cells == [9, 5]
  expect field.buried.is_empty() and field.on_land == 0 and field.off_map == 0
}
