// Runs all the trials, by sharing them among threads.
import parallel
import ./field { Field }
import ./grid { Spot }
import ./ground { Ground }
import ./plan { Plan }
import ./tally { Tally, shares_join }
import ./terrain { Terrain }
import ./trial { ground_of, run_trial }

// One worker's share of the trials, which all use the same field.
fn run_share(ground: Frozen<Ground>, plan: Plan, seed: Int, first: Int, end: Int) -> Tally {
  require 0 <= first <= end
  claim result.covers(ground, plan, seed, first, end)

  var tally = Tally.empty(ground.levels.columns, ground.levels.rows, plan)
  var field = Field.new(ground, plan.vents[0].spot)
  for number in first..end {
    invariant field.ground == ground
    invariant tally.covers(ground, plan, seed, first, number)

    trial = run_trial(edit field, plan, seed, number)
    proof range_list_join(first, number, number + 1)
    tally.record(plan, trial, field)
  }

  tally
}

// The first trial of a share, when they're split as evenly as they can be.
fn share_start(share: Int, shares: Int, trials: Int) -> Int {
  require 0 <= share <= shares, shares >= 1, trials >= 0
  claim if share == 0 { result == 0 }
  claim if share == shares { result == trials }

  share * (trials / shares) + min(share, trials % shares)
}

// The work is shared among `workers` threads, which can't change the result.
pub fn run(terrain: Terrain, plan: Plan, seed: Int, trials: Int, workers: Int) -> Tally {
  require trials >= 1, workers >= 1
  claim result.trials == trials
  claim result.covers(ground_of(terrain, plan), plan, seed, 0, trials)

  // No sea cell is ever buried.
  claim every spot: Spot {
    if terrain.is_sea(spot) { result.burials.at(spot) == 0 }
  }

  // A village never looks safer than any spot in it.
  claim every index, village in plan.villages {
    every spot: Spot {
      if result.burials.has(spot) and plan.area_of(village).covers(spot) {
        result.villages[index].burials >= result.burials.at(spot)
      }
    }
  }

  ground = ground_of(terrain, plan)
  shares = min(workers, trials)
  starts = List.filled_by(shares + 1, share => share_start(share, shares, trials))
  parts = parallel.filled_by(
    shares,
    share => run_share(ground, plan, seed, starts[share], starts[share + 1]),
  )

  var tally = Tally.empty(ground.levels.columns, ground.levels.rows, plan)
  for share, part in parts {
    invariant tally.covers(ground, plan, seed, 0, starts[share])

    prove part.covers(ground, plan, seed, starts[share], starts[share + 1])
    spec earlier = tally
    tally.merge(part)
    proof shares_join(earlier, part, tally, ground, plan, seed, starts[share], starts[share + 1])
  }

  tally
}
