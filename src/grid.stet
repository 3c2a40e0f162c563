// A rectangle of cells, each of which holds one value.

// A cell's column and row, counted from 0 at the north-west corner. It may be off the grid.
pub data Spot { x: Int, y: Int }

// The four spots that share a side with this one.
pub fn Spot.sides(self) -> [Spot; 4] {
  [
    Spot { x: @x, y: @y - 1 },
    Spot { x: @x + 1, y: @y },
    Spot { x: @x, y: @y + 1 },
    Spot { x: @x - 1, y: @y },
  ]
}

pub type Grid<T> { pub readonly columns: Int, pub readonly rows: Int, pub readonly cells: List<T> }
  claim @columns >= 1 and @rows >= 1 and @cells.size == @columns * @rows

// `cells` holds the rows one after another, from the north.
pub fn Grid.of<T>(columns: Int, rows: Int, take cells: List<T>) -> Grid<T> {
  require columns >= 1, rows >= 1, cells.size == columns * rows

  Grid { columns, rows, cells }
}

pub fn Grid.filled<T: Copy>(columns: Int, rows: Int, value: T) -> Grid<T> {
  require columns >= 1, rows >= 1

  Grid { columns, rows, cells: List.filled(columns * rows, value) }
}

pub fn Grid.filled_by<T>(columns: Int, rows: Int, value: fn(Spot) -> T) -> Grid<T> {
  require columns >= 1, rows >= 1

  cells = List.filled_by(columns * rows, i => value(Spot { x: i % columns, y: i / columns }))
  Grid { columns, rows, cells }
}

pub fn Grid.map<T, U>(self, convert: fn(T) -> U) -> Grid<U> {
  Grid { columns: @columns, rows: @rows, cells: @cells.map(convert) }
}

pub fn Grid.has(self, spot: Spot) -> Bool { 0 <= spot.x < @columns and 0 <= spot.y < @rows }

pub fn Grid.is_on_edge(self, spot: Spot) -> Bool {
  @has(spot) and (spot.x == 0 or spot.y == 0 or spot.x == @columns - 1 or spot.y == @rows - 1)
}

// The closest cell to a spot that may be off the grid.
pub fn Grid.nearest(self, spot: Spot) -> Spot {
  Spot { x: spot.x.clamp(0, @columns - 1), y: spot.y.clamp(0, @rows - 1) }
}

pub fn Grid.index(self, spot: Spot) -> Int {
  require @has(spot)
  claim 0 <= result < @cells.size
  claim result % @columns == spot.x and result / @columns == spot.y

  spot.y * @columns + spot.x
}

pub fn Grid.spot_at(self, index: Int) -> Spot {
  require 0 <= index < @cells.size
  claim @has(result) and @index(result) == index

  Spot { x: index % @columns, y: index / @columns }
}

pub fn Grid.at<T: Copy>(self, spot: Spot) -> T {
  require @has(spot)

  @cells[@index(spot)]
}

pub fn Grid.set<T: Copy>(edit self, spot: Spot, value: T) {
  from value
  require @has(spot)
  claim identical(@at(spot), value)
  claim every other: Spot {
    if @has(other) and other != spot { identical(@at(other), (old self).at(other)) }
  }

  @cells[@index(spot)] = value
}

test "a grid keeps its columns and rows apart" {
  var grid = Grid.filled_by(3, 2, spot => 10 * spot.y + spot.x)
  grid.set(Spot { x: 0, y: 1 }, 99)
  expect grid.cells == [0, 1, 2, 99, 11, 12]
  expect grid.has(Spot { x: 2, y: 1 })
  expect not grid.has(each(Spot { x: 3, y: 0 }, Spot { x: 0, y: 2 }, Spot { x: -1, y: 1 }))
}
