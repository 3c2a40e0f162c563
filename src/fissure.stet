// A straight line of cells, along which a vent may open.
import ./grid { Spot }

pub data Fissure { start: Spot, end: Spot } where start != end

// This is none if the ends are one cell. They're put in order, so that the trials are the same
// whichever is written first.
pub fn Fissure.between(a: Spot, b: Spot) -> Fissure? {
  if a == b { return none }
  if (a.x, a.y) < (b.x, b.y) { Fissure { start: a, end: b } } else { Fissure { start: b, end: a } }
}

// A fissure has one more cell than this.
pub fn Fissure.steps(self) -> Int { max((@end.x - @start.x).abs(), (@end.y - @start.y).abs()) }

// A point on a line is in the cell east or north of it, so a half is rounded those ways.
pub fn Fissure.cell(self, step: Int) -> Spot {
  require 0 <= step <= @steps()

  east = round_half_up(step * (@end.x - @start.x), @steps())
  north = round_half_up(step * (@start.y - @end.y), @steps())
  Spot { x: @start.x + east, y: @start.y - north }
}

fn round_half_up(numerator: Int, denominator: Int) -> Int {
  require denominator >= 1

  (2 * numerator + denominator).floor_div(2 * denominator)
}
