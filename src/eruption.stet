// One eruption, as a series of tongues. A tongue is a chain of lobes, each budding downhill from
// the last, until it crusts over. The next one breaks out of a lobe that's still warm.
import random { Rng }
import ./field { Direction, Field }
import ./grid { Spot }

pub data Lava {
  lobe_liters: Int,   // A whole lobe. One that has less room is thinner.
  tongue_cells: F64,  // How far a tongue runs, on average, before it crusts over.
} where lobe_liters >= 1

// A lobe stays warm while sqrt(this * the eruption's size) more liters come out. So larger
// eruptions are both longer and wider, as real ones are.
const cooling_liters = 100_000_000

// The latest lobes, which are the only ones that a tongue can break out of. One that went over the
// edge is none.
type WarmLobes { lobes: Deque<Spot?>, limit: Int }

fn WarmLobes.add(edit self, lobe: Spot?) {
  if @lobes.size == @limit { @lobes.pop_front() }
  @lobes.push_back(lobe)
}

// Picks a way for the next lobe to go, at random, with steeper ways more likely. Returns none if
// there's no room anywhere for `thinnest` liters.
fn choose_direction(field: Field, parent: Spot, thinnest: Int, edit rng: Rng) -> Direction? {
  require field.ground.has(parent)

  var weights = [0.0; 8]
  for direction in Direction.all {
    room = field.room(parent, direction)
    if room < thinnest { continue }
    slope_squared = F64(room) * F64(room) / if direction.is_diagonal() { 2.0 } else { 1.0 }
    weights[Int(direction)] = slope_squared
  }

  Direction.all[try rng.weighted(weights)]
}

// Lays one lobe of at most `most` liters, and returns its cell, or none if it went over the edge.
// If `start` is in a hollow, the lava backs up toward the vent until it finds room, so that a pond
// fills from behind and never climbs above its source.
fn lay_lobe(edit field: Field, start: Spot, most: Int, edit rng: Rng) -> Spot? {
  require field.is_buried(start), most >= 1
  claim old field.erupted() < field.erupted() <= old field.erupted() + most

  var parent = start
  loop {
    if choose_direction(field, parent, most.ceil_div(4), edit rng) is some(direction) {
      return field.bud(parent, direction, min(most, field.room(parent, direction)))
    }

    parent = field.feeder(parent) else break
  }

  field.swell_vent(most)
  field.vent
}

// Clears the field, and pours `liters` out of the vent.
pub fn erupt(edit field: Field, vent: Spot, liters: Int, lava: Lava, edit rng: Rng) {
  require field.ground.has(vent), liters >= 1
  claim field.lava.cells.sum() + field.off_map == liters
  claim field.ground == old field.ground and field.vent == vent

  field.reset(vent)
  field.swell_vent(min(liters, lava.lobe_liters))

  warm_liters = liters.isqrt() * cooling_liters.isqrt()
  var warm = WarmLobes { lobes: Deque.of([]), limit: warm_liters.ceil_div(lava.lobe_liters) }
  var tip: Spot? = vent
  while field.erupted() < liters {
    warm.add(tip)
    if rng.chance(1.0 / lava.tongue_cells) { tip = warm.lobes[rng.below(warm.lobes.size)] }

    most = min(liters - field.erupted(), lava.lobe_liters)
    if tip is some(parent) {
      tip = lay_lobe(edit field, parent, most, edit rng)
    } else {
      field.drain(most)
    }
  }
}
