// Picks one trial's vent, opening and size, and runs it.
import random { Rng }
import ./area { Area }
import ./eruption { Lava }
import ./field { Field }
import ./grid { Spot }
import ./ground { Ground }
import ./plan { Plan, Vent, Village }
import ./terrain { Terrain }
import ./units { Meters }

// What chance chose for one trial. The vent is a position in the plan's list.
pub data Trial {
  vent: Int,
  opening: Spot,
  liters: Int,
  rng: Rng,  // Chooses the lobes.
}

// The original ground, in the field's units.
pub fn ground_of(terrain: Terrain, plan: Plan) -> Frozen<Ground> {
  claim result.levels.columns == terrain.heights.columns
    and result.levels.rows == terrain.heights.rows
  claim identical(result.sea, terrain.sea)
  claim every spot: Spot {
    if terrain.heights.has(spot) { result.at(spot) == plan.liters_in(terrain.heights.at(spot)) }
  }

  Frozen.of(Ground(terrain.heights.map(height => plan.liters_in(height)), terrain.sea))
}

fn lava_of(plan: Plan) -> Lava {
  Lava {
    lobe_liters: plan.liters_in(plan.lobe_meters),
    tongue_cells: plan.tongue_meters / plan.cell_meters,
  }
}

pub fn bare_field(terrain: Terrain, plan: Plan) -> Field {
  Field.new(ground_of(terrain, plan), plan.vents[0].spot)
}

// Picks the cell that a vent's spread is measured from. A fissure may cross the sea, and only its
// cells on land are picked. An ordinary vent has just one cell, so it uses up no random number.
fn choose_center(ground: Ground, vent: Vent, edit rng: Rng) -> Spot {
  require ground.is_land(vent.spot)
  claim ground.is_land(result) and vent.has_cell(result)

  fissure = vent.fissure() else return vent.spot
  loop {
    cell = fissure.cell(rng.between(0, fissure.steps()))
    if ground.is_land(cell) { return cell }
  }
}

// Picks any land that's within the vent's spread.
fn choose_opening(ground: Ground, vent: Vent, cell_meters: Meters, edit rng: Rng) -> Spot {
  require ground.is_land(vent.spot)
  claim ground.is_land(result) and vent.reaches(result, cell_meters)
  claim if vent.spread_meters == 0.0 { vent.has_cell(result) }

  center = choose_center(ground, vent, edit rng)
  Area(center, vent.spread_meters, cell_meters).choose_land(ground, edit rng)
}

// Each trial has random numbers of its own, so it comes out the same whichever others are run, and
// in whatever order.
fn choose_trial(ground: Ground, plan: Plan, seed: Int, number: Int) -> Trial {
  claim 0 <= result.vent < plan.vents.size
  claim any size in plan.eruptions { size.liters() == result.liters }
  claim plan.vents[result.vent].reaches(result.opening, plan.cell_meters)
  claim if plan.vents[result.vent].spread_meters == 0.0 {
    plan.vents[result.vent].has_cell(result.opening)
  }

  var rng = random.stream(seed, number)
  vent = rng.weighted(plan.vents.map(vent => vent.weight)) else panic("weights are positive")
  size = rng.weighted(plan.eruptions.map(size => size.weight)) else panic("weights are positive")
  opening = choose_opening(ground, plan.vents[vent], plan.cell_meters, edit rng)
  Trial { vent, opening, liters: plan.eruptions[size].liters(), rng }
}

// Leaves one trial's lava on the field.
pub fn run_trial(edit field: Field, plan: Plan, seed: Int, number: Int) -> Trial {
  claim field.lava.cells.sum() + field.in_sea + field.off_map == result.liters
  claim field.ground == old field.ground
  claim lone_trial(field.ground, plan, seed, number) is some((trial, flow))
    and identical(trial, result)
    and identical(flow, field)

  // The flow starts within the spread. With none, it's on the vent's own cell, or its fissure's.
  claim plan.vents[result.vent].reaches(field.vent, plan.cell_meters)
  claim if plan.vents[result.vent].spread_meters == 0.0 {
    plan.vents[result.vent].has_cell(field.vent)
  }

  trial = choose_trial(field.ground.value, plan, seed, number)
  eruption.erupt(edit field, trial.opening, trial.liters, lava_of(plan), trial.rng)
  trial
}

// A trial that's run all by itself, on untouched ground. The claims measure a tally by these. The
// result is optional so that they can add such calls up: to a proof, it's none if one never
// returns.
pub fn lone_trial(ground: Frozen<Ground>, plan: Plan, seed: Int, number: Int) -> (Trial, Field)? {
  trial = choose_trial(ground.value, plan, seed, number)
  (trial, eruption.on_new_field(ground, trial.opening, trial.liters, lava_of(plan), trial.rng))
}

// The villages only watch. Whatever their radii, each trial's flow is the same.
pub proof fn villages_change_no_flow(
  ground: Frozen<Ground>,
  plan: Plan,
  villages: List<Village>,
  seed: Int,
  number: Int,
) {
  claim identical(
    lone_trial(ground, Plan { ..plan, villages }, seed, number),
    lone_trial(ground, plan, seed, number),
  )
}
