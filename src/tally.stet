// Runs the trials, and counts what they bury.
import parallel
import ./area { Area }
import ./field { Field }
import ./grid { Grid, Spot }
import ./ground { Ground }
import ./plan { Plan, Village }
import ./terrain { Terrain }
import ./trial { Trial, ground_of, lone_trial, run_trial, villages_change_no_flow }

// What the trials did to one village.
pub data Exposure {
  burials: Int,  // How many trials left lava on any of its cells.
  burials_by_vent: List<Int>,
  liters: i128,  // The lava on its deepest cell in each trial, added up.
}

pub type Tally {
  pub readonly trials: Int,
  pub readonly burials: Grid<Int>,        // How many trials buried each cell.
  pub readonly villages: List<Exposure>,  // In the plan's order.
  pub readonly erupted: i128,             // These four are in liters, over all the trials.
  pub readonly on_land: i128,
  pub readonly in_sea: i128,
  pub readonly off_map: i128,
}
  claim @erupted == @on_land + @in_sea + @off_map

fn Tally.empty(columns: Int, rows: Int, plan: Plan) -> Tally {
  unharmed = Exposure { burials: 0, burials_by_vent: List.filled(plan.vents.size, 0), liters: 0 }
  Tally {
    trials: 0,
    burials: Grid.filled(columns, rows, 0),
    villages: List.filled(plan.villages.size, unharmed),
    erupted: 0,
    on_land: 0,
    in_sea: 0,
    off_map: 0,
  }
}

spec fn liters_at(field: Field, spot: Spot) -> Int {
  if field.lava.has(spot) { field.lava.at(spot) } else { 0 }
}

// Whether `now` is `earlier` with one more trial, in which `flow` came from `vent`.
spec fn adds_trial(
  now: Exposure,
  earlier: Exposure,
  village: Area,
  vent: Int,
  flow: Field,
) -> Bool {
  more = if village.is_buried_by(flow) { 1 } else { 0 }
  now.liters == earlier.liters + village.depth(flow)
    and now.burials == earlier.burials + more
    and now.burials_by_vent.size == earlier.burials_by_vent.size
    and every each, burials in earlier.burials_by_vent {
      now.burials_by_vent[each] == burials + if each == vent { more } else { 0 }
    }
}

fn Tally.record(edit self, plan: Plan, trial: Trial, field: Field) {
  require field.lava.columns == @burials.columns, field.lava.rows == @burials.rows
  proved require field.lava.cells.sum() + field.in_sea + field.off_map == trial.liters
  claim @trials == old @trials + 1 and @erupted == old @erupted + trial.liters
  claim @on_land == old @on_land + field.lava.cells.sum() and @in_sea == old @in_sea + field.in_sea
  claim every spot: Spot {
    if @burials.has(spot) {
      @burials.at(spot) == (old @burials).at(spot) + if field.lava.at(spot) > 0 { 1 } else { 0 }
    }
  }

  claim @villages.size == old @villages.size
  claim every index, village in plan.villages {
    if index < @villages.size {
      adds_trial(@villages[index], (old @villages)[index], plan.area_of(village), trial.vent, field)
    }
  }

  for done, spot in field.buried {
    invariant every other: Spot {
      if @burials.has(other) {
        @burials.at(other)
          == (old @burials).at(other) + field.buried[..done].count(each => each == other)
      }
    }

    @burials.set(spot, @burials.at(spot) + 1)
  }

  for index, village in plan.villages {
    liters = plan.area_of(village).deepest(field)
    if liters == 0 { continue }
    @villages[index].burials += 1
    @villages[index].burials_by_vent[trial.vent] += 1
    @villages[index].liters += liters
  }

  @trials += 1
  @erupted += trial.liters
  @on_land += field.on_land
  @in_sea += field.in_sea
  @off_map += field.off_map
}

fn Exposure.plus(self, other: Exposure) -> Exposure {
  claim is_sum(result, self, other)

  Exposure {
    burials: @burials + other.burials,
    burials_by_vent: List.filled_by(
      @burials_by_vent.size,
      vent => @burials_by_vent[vent] + other.burials_by_vent[vent],
    ),
    liters: @liters + other.liters,
  }
}

spec fn is_sum(total: Exposure, a: Exposure, b: Exposure) -> Bool {
  total.liters == a.liters + b.liters
    and total.burials == a.burials + b.burials
    and total.burials_by_vent.size == a.burials_by_vent.size
    and every vent, burials in a.burials_by_vent {
      b.burials_by_vent.get(vent) is some(more) and total.burials_by_vent[vent] == burials + more
    }
}

spec fn Tally.is_total_of(self, a: Tally, b: Tally) -> Bool {
  @trials == a.trials + b.trials
    and @erupted == a.erupted + b.erupted
    and @on_land == a.on_land + b.on_land
    and @in_sea == a.in_sea + b.in_sea
    and @burials.columns == a.burials.columns
    and @burials.rows == a.burials.rows
    and every spot: Spot {
      if @burials.has(spot) {
        b.burials.has(spot) and @burials.at(spot) == a.burials.at(spot) + b.burials.at(spot)
      }
    }
    and @villages.size == a.villages.size
    and @villages.size == b.villages.size
    and every i, village in @villages { is_sum(village, a.villages[i], b.villages[i]) }
}

fn Tally.merge(edit self, other: Tally) {
  require other.villages.size == @villages.size
  require other.burials.columns == @burials.columns, other.burials.rows == @burials.rows
  claim @is_total_of(old self, other)

  sums = List.filled_by(@burials.cells.size, i => @burials.cells[i] + other.burials.cells[i])
  @burials = Grid.of(@burials.columns, @burials.rows, sums)
  @villages = List.filled_by(@villages.size, i => @villages[i].plus(other.villages[i]))
  @trials += other.trials
  @erupted += other.erupted
  @on_land += other.on_land
  @in_sea += other.in_sea
  @off_map += other.off_map
}

spec fn liters_on(outcome: (Trial, Field)?, spot: Spot) -> Int {
  if outcome is some((_, flow)) { liters_at(flow, spot) } else { 0 }
}

spec fn depth_in(outcome: (Trial, Field)?, village: Area) -> Int {
  if outcome is some((_, flow)) { village.depth(flow) } else { 0 }
}

spec fn is_buried(outcome: (Trial, Field)?, village: Area) -> Bool {
  outcome is some((_, flow)) and village.is_buried_by(flow)
}

spec fn is_buried_from(outcome: (Trial, Field)?, vent: Int, village: Area) -> Bool {
  outcome is some((trial, flow)) and trial.vent == vent and village.is_buried_by(flow)
}

spec fn liters_erupted(outcome: (Trial, Field)?) -> Int {
  if outcome is some((trial, _)) { trial.liters } else { 0 }
}

spec fn liters_in_sea(outcome: (Trial, Field)?) -> Int {
  if outcome is some((_, flow)) { flow.in_sea } else { 0 }
}

spec fn liters_gone(outcome: (Trial, Field)?) -> Int {
  if outcome is some((_, flow)) { flow.off_map } else { 0 }
}

// Whether this is a tally of the trials from `first` up to `end`, each counted once.
spec fn Tally.covers(
  self,
  ground: Frozen<Ground>,
  plan: Plan,
  seed: Int,
  first: Int,
  end: Int,
) -> Bool {
  numbers = range_list(first, end)
  first <= end
    and @trials == end - first
    and @burials.columns == ground.levels.columns
    and @burials.rows == ground.levels.rows
    and @erupted == numbers.sum(n => liters_erupted(lone_trial(ground, plan, seed, n)))
    and @in_sea == numbers.sum(n => liters_in_sea(lone_trial(ground, plan, seed, n)))
    and @off_map == numbers.sum(n => liters_gone(lone_trial(ground, plan, seed, n)))
    and every spot: Spot {
      if @burials.has(spot) {
        @burials.at(spot)
          == numbers.count(n => liters_on(lone_trial(ground, plan, seed, n), spot) > 0)
      }
    }
    and every spot: Spot {
      if ground.is_sea(spot) { @burials.at(spot) == 0 }
    }
    and @villages.size == plan.villages.size
    and every index, village in plan.villages {
      cells = plan.area_of(village)
      @villages[index].burials
          == numbers.count(n => is_buried(lone_trial(ground, plan, seed, n), cells))
        and @villages[index].liters
          == numbers.sum(n => depth_in(lone_trial(ground, plan, seed, n), cells))
        and @villages[index].burials_by_vent.size == plan.vents.size
        and every vent, burials in @villages[index].burials_by_vent {
          burials
            == numbers.count(n => is_buried_from(lone_trial(ground, plan, seed, n), vent, cells))
        }
    }
}

// One worker's share of the trials, which all use the same field.
fn run_share(ground: Frozen<Ground>, plan: Plan, seed: Int, first: Int, end: Int) -> Tally {
  require 0 <= first <= end
  claim result.covers(ground, plan, seed, first, end)

  var tally = Tally.empty(ground.levels.columns, ground.levels.rows, plan)
  var field = Field.new(ground, plan.vents[0].spot)
  for number in first..end {
    invariant field.ground == ground
    invariant tally.covers(ground, plan, seed, first, number)

    trial = run_trial(edit field, plan, seed, number)
    proof range_list_join(first, number, number + 1)
    tally.record(plan, trial, field)
  }

  tally
}

proof fn shares_join(
  a: Tally,
  b: Tally,
  total: Tally,
  ground: Frozen<Ground>,
  plan: Plan,
  seed: Int,
  middle: Int,
  end: Int,
) {
  require a.covers(ground, plan, seed, 0, middle), b.covers(ground, plan, seed, middle, end)
  require total.is_total_of(a, b)
  claim total.covers(ground, plan, seed, 0, end)

  range_list_join(0, middle, end)
}

// The first trial of a share, when they're split as evenly as they can be.
fn share_start(share: Int, shares: Int, trials: Int) -> Int {
  require 0 <= share <= shares, shares >= 1, trials >= 0
  claim if share == 0 { result == 0 }
  claim if share == shares { result == trials }

  share * (trials / shares) + min(share, trials % shares)
}

// The work is shared among `workers` threads, which can't change the result.
pub fn run(terrain: Terrain, plan: Plan, seed: Int, trials: Int, workers: Int) -> Tally {
  require trials >= 1, workers >= 1
  claim result.trials == trials
  claim result.covers(ground_of(terrain, plan), plan, seed, 0, trials)

  // No sea cell is ever buried.
  claim every spot: Spot {
    if terrain.is_sea(spot) { result.burials.at(spot) == 0 }
  }

  // A village never looks safer than any spot in it.
  claim every index, village in plan.villages {
    every spot: Spot {
      if result.burials.has(spot) and plan.area_of(village).covers(spot) {
        result.villages[index].burials >= result.burials.at(spot)
      }
    }
  }

  ground = ground_of(terrain, plan)
  shares = min(workers, trials)
  starts = List.filled_by(shares + 1, share => share_start(share, shares, trials))
  parts = parallel.filled_by(
    shares,
    share => run_share(ground, plan, seed, starts[share], starts[share + 1]),
  )

  var tally = Tally.empty(ground.levels.columns, ground.levels.rows, plan)
  for share, part in parts {
    invariant tally.covers(ground, plan, seed, 0, starts[share])

    prove part.covers(ground, plan, seed, starts[share], starts[share + 1])
    spec earlier = tally
    tally.merge(part)
    proof shares_join(earlier, part, tally, ground, plan, seed, starts[share], starts[share + 1])
  }

  tally
}

// So each cell's count and each total is the same too, in any two tallies such as `run` gives.
pub proof fn villages_change_no_count(
  terrain: Terrain,
  plan: Plan,
  villages: List<Village>,
  seed: Int,
  trials: Int,
  a: Tally,
  b: Tally,
) {
  spec other = Plan { ..plan, villages }

  require a.covers(ground_of(terrain, plan), plan, seed, 0, trials)
  require b.covers(ground_of(terrain, other), other, seed, 0, trials)

  claim a.erupted == b.erupted
    and a.on_land == b.on_land
    and a.in_sea == b.in_sea
    and a.off_map == b.off_map
  claim every spot: Spot {
    if terrain.heights.has(spot) { a.burials.at(spot) == b.burials.at(spot) }
  }

  ground = ground_of(terrain, plan)
  prove identical(ground, ground_of(terrain, other))
  prove every n in 0..trials {
    identical(lone_trial(ground, other, seed, n), lone_trial(ground, plan, seed, n))
  } by {
    villages_change_no_flow(ground, plan, villages, seed, n)
  }
}
