// What a tally's claims say about its counts, and what follows from that. None of this is run.
part of tally

// Whether `now` is `earlier` with one more trial, in which `flow` came from `vent`.
spec fn adds_trial(
  now: Exposure,
  earlier: Exposure,
  village: Area,
  vent: Int,
  flow: Field,
) -> Bool {
  more = if village.is_buried_by(flow) { 1 } else { 0 }
  now.liters == earlier.liters + village.depth(flow)
    and now.burials == earlier.burials + more
    and now.burials_by_vent.size == earlier.burials_by_vent.size
    and every each, burials in earlier.burials_by_vent {
      now.burials_by_vent[each] == burials + if each == vent { more } else { 0 }
    }
}

spec fn is_sum(total: Exposure, a: Exposure, b: Exposure) -> Bool {
  total.liters == a.liters + b.liters
    and total.burials == a.burials + b.burials
    and total.burials_by_vent.size == a.burials_by_vent.size
    and every vent, burials in a.burials_by_vent {
      b.burials_by_vent.get(vent) is some(more) and total.burials_by_vent[vent] == burials + more
    }
}

spec fn Tally.is_total_of(self, a: Tally, b: Tally) -> Bool {
  @trials == a.trials + b.trials
    and @erupted == a.erupted + b.erupted
    and @on_land == a.on_land + b.on_land
    and @in_sea == a.in_sea + b.in_sea
    and @burials.columns == a.burials.columns
    and @burials.rows == a.burials.rows
    and every spot: Spot {
      if @burials.has(spot) {
        b.burials.has(spot) and @burials.at(spot) == a.burials.at(spot) + b.burials.at(spot)
      }
    }
    and @villages.size == a.villages.size
    and @villages.size == b.villages.size
    and every i, village in @villages { is_sum(village, a.villages[i], b.villages[i]) }
}

spec fn liters_at(field: Field, spot: Spot) -> Int {
  if field.lava.has(spot) { field.lava.at(spot) } else { 0 }
}

spec fn liters_on(outcome: (Trial, Field)?, spot: Spot) -> Int {
  if outcome is some((_, flow)) { liters_at(flow, spot) } else { 0 }
}

spec fn depth_in(outcome: (Trial, Field)?, village: Area) -> Int {
  if outcome is some((_, flow)) { village.depth(flow) } else { 0 }
}

spec fn is_buried(outcome: (Trial, Field)?, village: Area) -> Bool {
  outcome is some((_, flow)) and village.is_buried_by(flow)
}

spec fn is_buried_from(outcome: (Trial, Field)?, vent: Int, village: Area) -> Bool {
  outcome is some((trial, flow)) and trial.vent == vent and village.is_buried_by(flow)
}

spec fn liters_erupted(outcome: (Trial, Field)?) -> Int {
  if outcome is some((trial, _)) { trial.liters } else { 0 }
}

spec fn liters_in_sea(outcome: (Trial, Field)?) -> Int {
  if outcome is some((_, flow)) { flow.in_sea } else { 0 }
}

spec fn liters_gone(outcome: (Trial, Field)?) -> Int {
  if outcome is some((_, flow)) { flow.off_map } else { 0 }
}

// Whether this is a tally of the trials from `first` up to `end`, each counted once.
pub spec fn Tally.covers(
  self,
  ground: Frozen<Ground>,
  plan: Plan,
  seed: Int,
  first: Int,
  end: Int,
) -> Bool {
  numbers = range_list(first, end)
  first <= end
    and @trials == end - first
    and @burials.columns == ground.levels.columns
    and @burials.rows == ground.levels.rows
    and @erupted == numbers.sum(n => liters_erupted(lone_trial(ground, plan, seed, n)))
    and @in_sea == numbers.sum(n => liters_in_sea(lone_trial(ground, plan, seed, n)))
    and @off_map == numbers.sum(n => liters_gone(lone_trial(ground, plan, seed, n)))
    and every spot: Spot {
      if @burials.has(spot) {
        @burials.at(spot)
          == numbers.count(n => liters_on(lone_trial(ground, plan, seed, n), spot) > 0)
      }
    }
    and every spot: Spot {
      if ground.is_sea(spot) { @burials.at(spot) == 0 }
    }
    and @villages.size == plan.villages.size
    and every index, village in plan.villages {
      cells = plan.area_of(village)
      @villages[index].burials
          == numbers.count(n => is_buried(lone_trial(ground, plan, seed, n), cells))
        and @villages[index].liters
          == numbers.sum(n => depth_in(lone_trial(ground, plan, seed, n), cells))
        and @villages[index].burials_by_vent.size == plan.vents.size
        and every vent, burials in @villages[index].burials_by_vent {
          burials
            == numbers.count(n => is_buried_from(lone_trial(ground, plan, seed, n), vent, cells))
        }
    }
}

// Adding the tallies of two runs of trials, one after the other, gives the tally of them all.
pub proof fn shares_join(
  a: Tally,
  b: Tally,
  total: Tally,
  ground: Frozen<Ground>,
  plan: Plan,
  seed: Int,
  middle: Int,
  end: Int,
) {
  require a.covers(ground, plan, seed, 0, middle), b.covers(ground, plan, seed, middle, end)
  require total.is_total_of(a, b)
  claim total.covers(ground, plan, seed, 0, end)

  range_list_join(0, middle, end)
}

// Villages change no flow, so they change no cell's count and no total, in any two tallies such as
// `simulation.run` gives.
pub proof fn villages_change_no_count(
  terrain: Terrain,
  plan: Plan,
  villages: List<Village>,
  seed: Int,
  trials: Int,
  a: Tally,
  b: Tally,
) {
  spec other = Plan { ..plan, villages }

  require a.covers(ground_of(terrain, plan), plan, seed, 0, trials)
  require b.covers(ground_of(terrain, other), other, seed, 0, trials)

  claim a.erupted == b.erupted
    and a.on_land == b.on_land
    and a.in_sea == b.in_sea
    and a.off_map == b.off_map
  claim every spot: Spot {
    if terrain.heights.has(spot) { a.burials.at(spot) == b.burials.at(spot) }
  }

  ground = ground_of(terrain, plan)
  prove identical(ground, ground_of(terrain, other))
  prove every n in 0..trials {
    identical(lone_trial(ground, other, seed, n), lone_trial(ground, plan, seed, n))
  } by {
    villages_change_no_flow(ground, plan, villages, seed, n)
  }
}
