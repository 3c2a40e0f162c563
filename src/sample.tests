// Grounds for other modules' tests.
import ./grid { Grid }
import ./ground { Ground }

pub fn dry(levels: Grid<Int>) -> Frozen<Ground> {
  Frozen.of(Ground(levels, levels.map(_ => false)))
}

// Each cell at level 0 is sea.
pub fn coast(levels: Grid<Int>) -> Frozen<Ground> {
  Frozen.of(Ground(levels, levels.map(level => level == 0)))
}
