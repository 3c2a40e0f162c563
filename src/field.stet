// The ground, and the lava that one eruption has laid on it so far. Lava can only be added through
// this module, so its claims hold after every lobe, however the lobes are chosen.
//
// All amounts are in liters. So are levels: a cell's level is the volume of its column from a
// height of 0 up. A lobe then raises its cell by exactly its own volume, and nothing is ever
// rounded.
part ridges

import ./grid { Grid, Spot }
import ./ground { Ground }

pub table Direction | dx: Int | dy: Int {
  north             | 0       | -1
  north_east        | 1       | -1
  east              | 1       | 0
  south_east        | 1       | 1
  south             | 0       | 1
  south_west        | -1      | 1
  west              | -1      | 0
  north_west        | -1      | -1
}

pub fn Direction.is_diagonal(self) -> Bool { @dx != 0 and @dy != 0 }
pub fn Direction.ahead(self, spot: Spot) -> Spot { Spot { x: spot.x + @dx, y: spot.y + @dy } }
fn Direction.behind(self, spot: Spot) -> Spot { Spot { x: spot.x - @dx, y: spot.y - @dy } }

// Where a lobe left the land. Other modules can only get one from `Field.bud`.
pub type Exit { pub readonly last_cell: Spot }

pub type Lobe = on_land(Spot) | in_sea(Exit) | off_map(Exit)

pub type Field {
  pub readonly ground: Frozen<Ground>,
  pub readonly vent: Spot,
  pub readonly lava: Grid<Int>,
  pub readonly buried: List<Spot>,  // Each cell with lava, so that nothing has to scan the map.
  pub readonly on_land: Int,
  pub readonly in_sea: Int,
  pub readonly off_map: Int,
  arrivals: Grid<Direction>,  // The way that each buried cell's latest lobe was going.
}
  claim @lava.columns == @ground.levels.columns and @lava.rows == @ground.levels.rows
  claim @arrivals.columns == @ground.levels.columns and @arrivals.rows == @ground.levels.rows
  claim @ground.is_land(@vent)
  claim every liters in @lava.cells { liters >= 0 }
  claim @on_land == @lava.cells.sum()
  claim every spot in @buried { @lava.has(spot) }
  claim every spot: Spot {
    if @lava.has(spot) and @lava.at(spot) == 0 { @arrivals.at(spot) == :north }
  }
  // No lava is counted as gone unless the flow has reached the edge.
  claim @off_map >= 0
  claim if @off_map > 0 {
    any spot in @buried { @lava.is_on_edge(spot) }
  }
  // The sea is never buried, and no lava is counted as in it unless the flow has reached the shore.
  claim every spot: Spot {
    if @ground.is_sea(spot) { @lava.at(spot) == 0 }
  }
  claim @in_sea >= 0
  claim if @in_sea > 0 {
    any spot: Spot { spills_into_sea(@ground, @lava, spot) }
  }
  claim every spot: Spot {
    if @lava.has(spot) {
      @buried.count(each => each == spot) == min(@lava.at(spot), 1)
    }
  }
  claim every spot: Spot {
    if @lava.has(spot) and @lava.at(spot) > 0 and spot != @vent {
      is_fed(@ground, @lava, spot, @arrivals.at(spot).behind(spot))
        and top(@ground, @lava, spot) < top(@ground, @lava, @vent)
    }
  }
  // Lava is only laid where the lava beside it had already piled high enough, or at the vent.
  claim every method except [reset] {
    every spot: Spot {
      if @lava.has(spot) and (old @lava).has(spot) and @lava.at(spot) != (old @lava).at(spot) {
        @lava.at(spot) > (old @lava).at(spot)
          and (spot == @vent
            or (can_spill(@ground, old @lava, @arrivals.at(spot).behind(spot), spot)
              and has_opening(@ground, old @lava, @arrivals.at(spot).behind(spot), spot)))
      }
    }
  }
  claim every method { @ground == old @ground }

spec fn top(ground: Ground, lava: Grid<Int>, spot: Spot) -> Int {
  if ground.has(spot) and lava.has(spot) { ground.at(spot) + lava.at(spot) } else { 0 }
}

// Whether the lava at `feeder` stands above `spot`, and above one of the ways to it.
spec fn is_fed(ground: Ground, lava: Grid<Int>, spot: Spot, feeder: Spot) -> Bool {
  ground.has(spot)
    and ground.has(feeder)
    and lava.has(feeder)
    and lava.at(feeder) > 0
    and top(ground, lava, spot) < top(ground, lava, feeder)
    and min(ground.at(Spot { x: spot.x, y: feeder.y }), ground.at(Spot { x: feeder.x, y: spot.y }))
      < top(ground, lava, feeder)
}

spec fn touch(a: Spot, b: Spot) -> Bool { max((a.x - b.x).abs(), (a.y - b.y).abs()) == 1 }

spec fn can_spill(ground: Ground, lava: Grid<Int>, source: Spot, target: Spot) -> Bool {
  touch(source, target) and is_fed(ground, lava, target, source)
}

// Whether `shore` is buried, and its lava stands above a sea cell next to it, with a way down.
spec fn spills_into_sea(ground: Ground, lava: Grid<Int>, shore: Spot) -> Bool {
  any water: Spot {
    ground.is_sea(water) and can_spill(ground, lava, shore, water)
  }
}

// Whether the lava at `source` is above one of the ways to `target`, counting what has hardened
// there. Unlike `can_spill`, this needn't stay true, since later lobes may close the opening.
spec fn has_opening(ground: Ground, lava: Grid<Int>, source: Spot, target: Spot) -> Bool {
  level = top(ground, lava, source)
  top(ground, lava, Spot { x: target.x, y: source.y }) < level
    or top(ground, lava, Spot { x: source.x, y: target.y }) < level
}

pub fn Field.new(ground: Frozen<Ground>, vent: Spot) -> Field {
  require ground.is_land(vent)

  Field {
    ground,
    vent,
    lava: Grid.filled(ground.levels.columns, ground.levels.rows, 0),
    buried: [],
    on_land: 0,
    in_sea: 0,
    off_map: 0,
    arrivals: Grid.filled(ground.levels.columns, ground.levels.rows, Direction.north),
  }
}

// Takes away all the lava, ready for an eruption from `vent`.
pub fn Field.reset(edit self, vent: Spot) {
  require @ground.is_land(vent)
  claim every liters in @lava.cells { liters == 0 }
  claim @in_sea == 0 and @off_map == 0 and @vent == vent and @ground == old @ground

  // Nothing at all is left of the last eruption.
  claim identical(self, Field.new(@ground, vent))

  for done, spot in @buried {
    invariant every other: Spot {
      if @lava.has(other) and not @buried[done..].has(other) {
        @lava.at(other) == 0 and @arrivals.at(other) == :north
      }
    }

    @lava.set(spot, 0)
    @arrivals.set(spot, :north)
  }

  prove every index in 0..@lava.cells.size {
    @lava.cells[index] == 0 and @arrivals.cells[index] == :north
  } by {
    prove @lava.at(@lava.spot_at(index)) == 0
  }

  @buried.clear()
  @on_land = 0
  @in_sea = 0
  @off_map = 0
  @vent = vent
}

pub fn Field.erupted(self) -> Int { @on_land + @in_sea + @off_map }

pub fn Field.is_buried(self, spot: Spot) -> Bool { @lava.has(spot) and @lava.at(spot) > 0 }

// Whether this eruption can have laid the lobe.
pub spec fn Field.has_laid(self, lobe: Lobe) -> Bool {
  match lobe {
    :on_land(spot) => @is_buried(spot)
    :in_sea(exit) => spills_into_sea(@ground, @lava, exit.last_cell) and @in_sea > 0
    :off_map(exit) =>
      @is_buried(exit.last_cell) and @lava.is_on_edge(exit.last_cell) and @off_map > 0
  }
}

// Hardened lava is terrain like any other.
pub fn Field.surface(self, spot: Spot) -> Int {
  require @ground.has(spot)

  @ground.at(spot) + @lava.at(spot)
}

// Just beyond the edge, the ground is bare and keeps the slope that it had. If it were level there,
// it would be a shelf that turned flows along the edge.
fn Field.ground_beyond(self, spot: Spot) -> Int {
  edge = @ground.levels.nearest(spot)
  inner = @ground.levels.nearest(Spot { x: 2 * edge.x - spot.x, y: 2 * edge.y - spot.y })
  2 * @ground.at(edge) - @ground.at(inner)
}

// What a lobe would land on, at a spot that's on the map or next to it.
fn Field.footing(self, spot: Spot) -> Int {
  if @ground.has(spot) { @surface(spot) } else { @ground_beyond(spot) }
}

// The most that a lobe can hold if it buds from `parent` this way, since it has to stay below its
// parent.
pub fn Field.room(self, parent: Spot, direction: Direction) -> Int {
  require @ground.has(parent)

  level = @surface(parent)
  child = direction.ahead(parent)

  // Two high cells that touch only at a corner are still a wall.
  if direction.is_diagonal()
      and @footing(Spot { x: child.x, y: parent.y }) >= level
      and @footing(Spot { x: parent.x, y: child.y }) >= level {
    return 0
  }

  max(level - @footing(child) - 1, 0)
}

// Lava wells up at the vent. This is the only way for it to get higher than it has been.
pub fn Field.swell_vent(edit self, liters: Int) {
  require liters > 0
  claim @on_land == old @on_land + liters and @in_sea == old @in_sea and @off_map == old @off_map
  claim @is_buried(@vent)

  if @lava.at(@vent) == 0 { @buried.push(@vent) }
  @lava.set(@vent, @lava.at(@vent) + liters)
  @on_land += liters
}

// Lays a lobe next to `parent`. It hardens unless that cell is sea, or is off the map.
pub fn Field.bud(edit self, parent: Spot, direction: Direction, liters: Int) -> Lobe {
  require @ground.has(parent), @is_buried(parent), 0 < liters <= @room(parent, direction)
  claim @erupted() == old @erupted() + liters
  claim @has_laid(result)
  claim match result {
    :on_land(spot) => spot == direction.ahead(parent)
      and @lava.at(spot) == (old @lava).at(spot) + liters
      and @in_sea == old @in_sea
      and @off_map == old @off_map
    :in_sea(exit) => exit.last_cell == parent
      and @ground.is_sea(direction.ahead(parent))
      and @lava == old @lava
      and @off_map == old @off_map
    :off_map(exit) => exit.last_cell == parent
      and not @ground.has(direction.ahead(parent))
      and @lava == old @lava
      and @in_sea == old @in_sea
  }

  child = direction.ahead(parent)
  if not @ground.has(child) {
    @off_map += liters
    return :off_map(Exit { last_cell: parent })
  }

  if @ground.is_sea(child) {
    @in_sea += liters
    return :in_sea(Exit { last_cell: parent })
  }

  if @lava.at(child) == 0 { @buried.push(child) }
  @lava.set(child, @lava.at(child) + liters)
  @arrivals.set(child, direction)
  @on_land += liters
  :on_land(child)
}

// More lava follows a lobe that went over the edge.
pub fn Field.drain(edit self, exit: Exit, liters: Int) {
  require liters > 0
  proved require @has_laid(:off_map(exit))
  claim @off_map == old @off_map + liters and @in_sea == old @in_sea and @lava == old @lava

  @off_map += liters
}

// More lava follows a lobe that entered the sea.
pub fn Field.sink(edit self, exit: Exit, liters: Int) {
  require liters > 0
  proved require @has_laid(:in_sea(exit))
  claim @in_sea == old @in_sea + liters and @off_map == old @off_map and @lava == old @lava

  @in_sea += liters
}

// The cell that this one's lava last came from, or none for the vent.
pub fn Field.feeder(self, spot: Spot) -> Spot? {
  require @is_buried(spot)
  claim (result is none) == (spot == @vent)
  claim if result is some(feeder) {
    @is_buried(feeder)
      and @surface(feeder) > @surface(spot)
      and (feeder.x - spot.x).abs() <= 1
      and (feeder.y - spot.y).abs() <= 1
  }

  if spot == @vent { none } else { @arrivals.at(spot).behind(spot) }
}
