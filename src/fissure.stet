// A straight line of cells, along which a vent may open.
import ./grid { Spot }

pub data Fissure { start: Spot, end: Spot } where start != end

// Whether `cell` holds the point that's `step` of `steps` along the way from a's center to b's.
// Lengths are in units that make the point whole. A cell has its west and south sides.
spec fn holds_point(cell: Spot, a: Spot, b: Spot, step: Int, steps: Int) -> Bool {
  width = 2 * steps
  x = (steps - step) * (2 * a.x + 1) + step * (2 * b.x + 1)
  y = (steps - step) * (2 * a.y + 1) + step * (2 * b.y + 1)
  width * cell.x <= x < width * (cell.x + 1) and width * cell.y < y <= width * (cell.y + 1)
}

// Whether `cell` is one of those of the fissure from a to b.
pub spec fn is_between(cell: Spot, a: Spot, b: Spot) -> Bool {
  steps = max((a.x - b.x).abs(), (a.y - b.y).abs())
  if a == b { return cell == a }
  any step in 0..=steps { holds_point(cell, a, b, step, steps) }
}

// This is none if the ends are one cell. They're put in order, so that the trials are the same
// whichever is written first.
pub fn Fissure.between(a: Spot, b: Spot) -> Fissure? {
  if a == b { return none }
  if (a.x, a.y) < (b.x, b.y) { Fissure { start: a, end: b } } else { Fissure { start: b, end: a } }
}

// A fissure has one more cell than this.
pub fn Fissure.steps(self) -> Int { max((@end.x - @start.x).abs(), (@end.y - @start.y).abs()) }

// A point on a line is in the cell east or north of it, so a half is rounded those ways.
pub fn Fissure.cell(self, step: Int) -> Spot {
  require 0 <= step <= @steps()
  claim holds_point(result, @start, @end, step, @steps())
  claim holds_point(result, @end, @start, @steps() - step, @steps())
  claim is_between(result, @start, @end) and is_between(result, @end, @start)

  // It never passes either end, so a fissure whose ends are on the map can't stray off it.
  claim min(@start.x, @end.x) <= result.x <= max(@start.x, @end.x)
  claim min(@start.y, @end.y) <= result.y <= max(@start.y, @end.y)

  east = round_half_up(step * (@end.x - @start.x), @steps())
  north = round_half_up(step * (@start.y - @end.y), @steps())
  Spot { x: @start.x + east, y: @start.y - north }
}

fn round_half_up(numerator: Int, denominator: Int) -> Int {
  require denominator >= 1

  (2 * numerator + denominator).floor_div(2 * denominator)
}
