// Runs the trials, and counts what they bury.
import parallel
import random { Rng }
import ./eruption { Lava }
import ./field { Field }
import ./grid { Grid, Spot }
import ./heights { Height }
import ./plan { Plan, Vent }

// What the trials did to one village.
pub data Exposure {
  burials_by_vent: List<Int>,
  liters: i128,  // All the lava that was left on its cell.
}

pub type Survey {
  pub readonly trials: Int,
  pub readonly burials: Grid<Int>,        // How many trials buried each cell.
  pub readonly villages: List<Exposure>,  // In the plan's order.
  pub readonly erupted: i128,             // These three are in liters, over all the trials.
  pub readonly on_map: i128,
  pub readonly off_map: i128,
}
  claim @erupted == @on_map + @off_map

// What chance chose for one trial. The vent is a position in the plan's list.
pub data Trial { vent: Int, liters: Int }

fn Survey.empty(columns: Int, rows: Int, plan: Plan) -> Survey {
  unharmed = Exposure { burials_by_vent: List.filled(plan.vents.size, 0), liters: 0 }
  Survey {
    trials: 0,
    burials: Grid.filled(columns, rows, 0),
    villages: List.filled(plan.villages.size, unharmed),
    erupted: 0,
    on_map: 0,
    off_map: 0,
  }
}

fn Survey.record(edit self, plan: Plan, trial: Trial, field: Field) {
  require field.lava.columns == @burials.columns, field.lava.rows == @burials.rows
  proved require field.lava.cells.sum() + field.off_map == trial.liters
  claim @trials == old @trials + 1 and @erupted == old @erupted + trial.liters
  claim @on_map == old @on_map + field.lava.cells.sum()
  claim every spot: Spot {
    if @burials.has(spot) {
      @burials.at(spot) == (old @burials).at(spot) + if field.lava.at(spot) > 0 { 1 } else { 0 }
    }
  }

  for done, spot in field.buried {
    invariant every other: Spot {
      if @burials.has(other) {
        @burials.at(other)
          == (old @burials).at(other) + field.buried[..done].count(each => each == other)
      }
    }

    @burials.set(spot, @burials.at(spot) + 1)
  }

  for index, village in plan.villages {
    if not field.is_buried(village.spot()) { continue }
    @villages[index].burials_by_vent[trial.vent] += 1
    @villages[index].liters += field.lava.at(village.spot())
  }

  @trials += 1
  @erupted += trial.liters
  @on_map += field.on_map
  @off_map += field.off_map
}

fn Survey.merge(edit self, other: Survey) {
  require other.burials.columns == @burials.columns, other.burials.rows == @burials.rows
  claim @trials == old @trials + other.trials and @erupted == old @erupted + other.erupted
  claim @on_map == old @on_map + other.on_map
  claim every spot: Spot {
    if @burials.has(spot) {
      @burials.at(spot) == (old @burials).at(spot) + other.burials.at(spot)
    }
  }

  sums = List.filled_by(@burials.cells.size, i => @burials.cells[i] + other.burials.cells[i])
  @burials = Grid.of(@burials.columns, @burials.rows, sums)
  for index, exposure in other.villages {
    @villages[index].liters += exposure.liters
    for vent, count in exposure.burials_by_vent { @villages[index].burials_by_vent[vent] += count }
  }

  @trials += other.trials
  @erupted += other.erupted
  @on_map += other.on_map
  @off_map += other.off_map
}

pub fn bare_field(heights: Grid<Height>, plan: Plan) -> Field {
  Field.new(Frozen.of(heights.map(height => plan.liters_in(height))), plan.vents[0].spot())
}

// Picks any cell of the map that's within the vent's spread, each as likely as the others.
fn choose_opening(ground: Grid<Int>, vent: Vent, cell_meters: F64, edit rng: Rng) -> Spot {
  require ground.has(vent.spot())

  radius = vent.spread_meters / cell_meters
  reach = radius.to_int() else panic("the plan's ranges keep this in an Int")
  loop {
    x = rng.between(max(vent.x - reach, 0), min(vent.x + reach, ground.columns - 1))
    y = rng.between(max(vent.y - reach, 0), min(vent.y + reach, ground.rows - 1))
    if F64((x - vent.x).pow(2) + (y - vent.y).pow(2)) <= radius * radius { return Spot { x, y } }
  }
}

// Leaves one trial's lava on the field. Each trial has random numbers of its own, so it comes out
// the same whichever others are run, and in whatever order.
pub fn run_trial(edit field: Field, plan: Plan, seed: Int, number: Int) -> Trial {
  claim field.lava.cells.sum() + field.off_map == result.liters
  claim field.ground == old field.ground

  var rng = random.stream(seed, number)
  vent = rng.weighted(plan.vents.map(vent => vent.weight)) else panic("weights are positive")
  size = rng.weighted(plan.eruptions.map(size => size.weight)) else panic("weights are positive")
  liters = plan.eruptions[size].liters()
  lava = Lava {
    lobe_liters: plan.liters_in(plan.lobe_meters),
    tongue_cells: plan.tongue_meters / plan.cell_meters,
  }

  opening = choose_opening(field.ground.value, plan.vents[vent], plan.cell_meters, edit rng)
  eruption.erupt(edit field, opening, liters, lava, rng)
  Trial { vent, liters }
}

// The work is shared among `workers` threads. Every count is exact, so that can't change the
// result.
pub fn run(heights: Grid<Height>, plan: Plan, seed: Int, trials: Int, workers: Int) -> Survey {
  require trials >= 1, workers >= 1

  start = (Survey.empty(heights.columns, heights.rows, plan), bare_field(heights, plan))
  (survey, _) = parallel.fold(
    trials,
    workers,
    start,
    (edit worker, number) => {
      trial = run_trial(edit worker.1, plan, seed, number)
      worker.0.record(plan, trial, worker.1)
    },
    (edit worker, take later) => worker.0.merge(later.0),
  )
  survey
}
