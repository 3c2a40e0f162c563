// Grounds, lengths and flows for other modules' tests.
import ./field { Field }
import ./grid { Grid, Spot }
import ./ground { Ground }
import ./heights { Height }
import ./plan { Plan }
import ./survey { Trial }
import ./terrain { Terrain }

pub fn dry(levels: Grid<Int>) -> Frozen<Ground> {
  Frozen.of(Ground(levels, levels.map(_ => false)))
}

// Each cell at level 0 is sea.
pub fn coast(levels: Grid<Int>) -> Frozen<Ground> {
  Frozen.of(Ground(levels, levels.map(level => level == 0)))
}

// Land whose heights are whole meters.
pub fn land(columns: Int, rows: Int, meters: fn(Spot) -> Int) -> Terrain {
  Terrain(
    Grid.filled_by(columns, rows, spot => Height.of(F64(meters(spot))) else panic("it's in range"))
  )
}

// A number with this many decimal places, which goes through text as it does in a file.
pub fn decimal(digits: Int, places: Int) -> F64 {
  "{digits}e-{places}".to_float() else panic("it's a number")
}

// A seed's first trials, each run on a new field.
pub fn trials(terrain: Terrain, plan: Plan, seed: Int, count: Int) -> List<(Trial, Field)> {
  List.filled_by(count, number => {
    var field = survey.bare_field(terrain, plan)
    chosen = survey.run_trial(edit field, plan, seed, number)
    (chosen, field)
  })
}

pub fn flows(terrain: Terrain, plan: Plan, seed: Int, count: Int) -> List<Field> {
  trials(terrain, plan, seed, count).map(((_, flow)) => flow)
}
