// One eruption, as a series of tongues. A tongue is a chain of lobes, each budding downhill from
// the last, until it crusts over. The next one breaks out of a lobe that's still warm.
import random { Rng }
import ./field { Direction, Field, Lobe }
import ./grid { Spot }
import ./ground { Ground }

pub data Lava {
  lobe_liters: Int,   // A whole lobe. One that has less room is thinner.
  tongue_cells: F64,  // How far a tongue runs, on average, before it crusts over.
} where lobe_liters >= 1

// A lobe stays warm while sqrt(this * the eruption's size) more liters come out. So larger
// eruptions are both longer and wider, as real ones are.
const cooling_liters = 100_000_000

// The latest lobes, which are the only ones that a tongue can break out of.
type WarmLobes { lobes: Deque<Lobe>, limit: Int }

fn WarmLobes.add(edit self, lobe: Lobe) {
  if @lobes.size == @limit { @lobes.pop_front() }
  @lobes.push_back(lobe)
}

// Picks a way for the next lobe to go, at random, with steeper ways more likely. Returns none if
// there's no room anywhere for `thinnest` liters.
//
// A way's weight is its slope cubed, over its length. On an even slope that makes the mean step
// point straight downhill, however the grid is turned. An even power would lean toward some of the
// eight ways, and a diagonal that wasn't divided by its length would pull harder than the others.
fn choose_direction(field: Field, parent: Spot, thinnest: Int, edit rng: Rng) -> Direction? {
  require field.ground.has(parent)

  var weights = [0.0; 8]
  for direction in Direction.all {
    room = field.room(parent, direction)
    if room < thinnest { continue }
    drop = F64(room)
    length_to_the_fourth = if direction.is_diagonal() { 4.0 } else { 1.0 }
    weights[Int(direction)] = drop * drop * drop / length_to_the_fourth
  }

  Direction.all[try rng.weighted(weights)]
}

// Lays one lobe of at most `most` liters, after `previous` in its tongue. If that's in a hollow,
// the lava backs up toward the vent until it finds room, so that a pond fills from behind and never
// climbs above its source.
fn lay_lobe(edit field: Field, previous: Lobe, most: Int, edit rng: Rng) -> Lobe {
  require most >= 1
  proved require field.has_laid(previous)
  claim old field.erupted() < field.erupted() <= old field.erupted() + most
  claim field.has_laid(result)
  claim every lobe: Lobe {
    if (old field).has_laid(lobe) { field.has_laid(lobe) }
  }

  // A lobe is counted as gone only if it follows one that left, or else leaves by a cell of the
  // edge that's no lower than the lobe before it. The same goes for the sea and its shore.
  claim match result {
    :on_land(_) => previous is :on_land(_)
      and field.in_sea == old field.in_sea
      and field.off_map == old field.off_map
    :in_sea(exit) => field.lava == old field.lava
      and field.off_map == old field.off_map
      and match previous {
        :on_land(start) => field.surface(exit.last_cell) >= field.surface(start)
        :in_sea(earlier) => exit == earlier
        :off_map(_) => false
      }
    :off_map(exit) => field.lava == old field.lava
      and field.in_sea == old field.in_sea
      and match previous {
        :on_land(start) => field.surface(exit.last_cell) >= field.surface(start)
        :in_sea(_) => false
        :off_map(earlier) => exit == earlier
      }
  }

  var parent = match previous {
    :on_land(spot) => spot
    :in_sea(exit) => {
      field.sink(exit, most)
      return previous
    }
    :off_map(exit) => {
      field.drain(exit, most)
      return previous
    }
  }

  loop {
    if choose_direction(field, parent, most.ceil_div(4), edit rng) is some(direction) {
      return field.bud(parent, direction, min(most, field.room(parent, direction)))
    }

    parent = field.feeder(parent) else break
  }

  field.swell_vent(most)
  :on_land(field.vent)
}

// Clears the field, and pours `liters` out of the vent.
pub fn erupt(edit field: Field, vent: Spot, liters: Int, lava: Lava, rng: Rng) {
  require field.ground.is_land(vent), liters >= 1
  claim field.lava.cells.sum() + field.in_sea + field.off_map == liters
  claim field.ground == old field.ground and field.vent == vent
  claim field.is_buried(vent)

  // A flow that stops short of the edge loses nothing, except to a sea that it has reached.
  claim if not field.buried.any(spot => field.lava.is_on_edge(spot)) {
    field.lava.cells.sum() + field.in_sea == liters
  }

  claim field.in_sea == 0 or any shore: Spot, water: Spot {
    field.is_buried(shore)
      and field.ground.is_sea(water)
      and (shore.x - water.x).abs() <= 1
      and (shore.y - water.y).abs() <= 1
      and field.surface(shore) > field.ground.at(water)
  }

  // It makes no difference what was on the field before.
  claim identical(field, on_new_field(field.ground, vent, liters, lava, rng))

  field.reset(vent)
  pour(edit field, liters, lava, rng)
}

// What `erupt` has to match. It's too slow for each trial, since it makes a whole map.
pub fn on_new_field(
  ground: Frozen<Ground>,
  vent: Spot,
  liters: Int,
  lava: Lava,
  rng: Rng,
) -> Field {
  var field = Field.new(ground, vent)
  pour(edit field, liters, lava, rng)
  field
}

fn pour(edit field: Field, liters: Int, lava: Lava, first_rng: Rng) {
  require liters >= 1, field.erupted() == 0
  claim field.erupted() == liters and field.is_buried(field.vent)
  claim field.ground == old field.ground and field.vent == old field.vent

  field.swell_vent(min(liters, lava.lobe_liters))

  warm_liters = liters.isqrt() * cooling_liters.isqrt()
  var warm = WarmLobes { lobes: Deque.of([]), limit: warm_liters.ceil_div(lava.lobe_liters) }
  var tip = Lobe.on_land(field.vent), rng = copy first_rng
  while field.erupted() < liters {
    invariant field.has_laid(tip) and every lobe in warm.lobes { field.has_laid(lobe) }

    warm.add(tip)
    if rng.chance(1.0 / lava.tongue_cells) { tip = warm.lobes[rng.below(warm.lobes.size)] }

    most = min(liters - field.erupted(), lava.lobe_liters)
    tip = lay_lobe(edit field, tip, most, edit rng)
  }
}
