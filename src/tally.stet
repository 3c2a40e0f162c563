// Counts what the trials bury, and where their lava ends up.
part counts

import ./area { Area }
import ./field { Field }
import ./grid { Grid, Spot }
import ./ground { Ground }
import ./plan { Plan, Village }
import ./terrain { Terrain }
import ./trial { Trial, ground_of, lone_trial, villages_change_no_flow }

// What the trials did to one village.
pub data Exposure {
  burials: Int,  // How many trials left lava on any of its cells.
  burials_by_vent: List<Int>,
  liters: i128,  // The lava on its deepest cell in each trial, added up.
}

pub type Tally {
  pub readonly trials: Int,
  pub readonly burials: Grid<Int>,        // How many trials buried each cell.
  pub readonly villages: List<Exposure>,  // In the plan's order.
  pub readonly erupted: i128,             // These four are in liters, over all the trials.
  pub readonly on_land: i128,
  pub readonly in_sea: i128,
  pub readonly off_map: i128,
}
  claim @erupted == @on_land + @in_sea + @off_map

pub fn Tally.empty(columns: Int, rows: Int, plan: Plan) -> Tally {
  unharmed = Exposure { burials: 0, burials_by_vent: List.filled(plan.vents.size, 0), liters: 0 }
  Tally {
    trials: 0,
    burials: Grid.filled(columns, rows, 0),
    villages: List.filled(plan.villages.size, unharmed),
    erupted: 0,
    on_land: 0,
    in_sea: 0,
    off_map: 0,
  }
}

// Adds one trial, whose lava is on `field`.
pub fn Tally.record(edit self, plan: Plan, trial: Trial, field: Field) {
  require field.lava.columns == @burials.columns, field.lava.rows == @burials.rows
  proved require field.lava.cells.sum() + field.in_sea + field.off_map == trial.liters
  claim @trials == old @trials + 1 and @erupted == old @erupted + trial.liters
  claim @on_land == old @on_land + field.lava.cells.sum() and @in_sea == old @in_sea + field.in_sea
  claim every spot: Spot {
    if @burials.has(spot) {
      @burials.at(spot) == (old @burials).at(spot) + if field.lava.at(spot) > 0 { 1 } else { 0 }
    }
  }

  claim @villages.size == old @villages.size
  claim every index, village in plan.villages {
    if index < @villages.size {
      adds_trial(@villages[index], (old @villages)[index], plan.area_of(village), trial.vent, field)
    }
  }

  for done, spot in field.buried {
    invariant every other: Spot {
      if @burials.has(other) {
        @burials.at(other)
          == (old @burials).at(other) + field.buried[..done].count(each => each == other)
      }
    }

    @burials.set(spot, @burials.at(spot) + 1)
  }

  for index, village in plan.villages {
    liters = plan.area_of(village).deepest(field)
    if liters == 0 { continue }
    @villages[index].burials += 1
    @villages[index].burials_by_vent[trial.vent] += 1
    @villages[index].liters += liters
  }

  @trials += 1
  @erupted += trial.liters
  @on_land += field.on_land
  @in_sea += field.in_sea
  @off_map += field.off_map
}

fn Exposure.plus(self, other: Exposure) -> Exposure {
  claim is_sum(result, self, other)

  Exposure {
    burials: @burials + other.burials,
    burials_by_vent: List.filled_by(
      @burials_by_vent.size,
      vent => @burials_by_vent[vent] + other.burials_by_vent[vent],
    ),
    liters: @liters + other.liters,
  }
}

pub fn Tally.merge(edit self, other: Tally) {
  require other.villages.size == @villages.size
  require other.burials.columns == @burials.columns, other.burials.rows == @burials.rows
  claim @is_total_of(old self, other)

  sums = List.filled_by(@burials.cells.size, i => @burials.cells[i] + other.burials.cells[i])
  @burials = Grid.of(@burials.columns, @burials.rows, sums)
  @villages = List.filled_by(@villages.size, i => @villages[i].plus(other.villages[i]))
  @trials += other.trials
  @erupted += other.erupted
  @on_land += other.on_land
  @in_sea += other.in_sea
  @off_map += other.off_map
}
