// A round patch of cells, such as a village's or a vent's spread, and the lava that a flow left on
// it.
import random { Rng }
import ./field { Field }
import ./grid { Spot }
import ./ground { Bounds, Ground, Strip }
import ./units { Meters, Spread }

// Part of an area may be off the map.
pub data Area {
  center: Spot,
  radius_squared: Size,  // In cells. It's whole, as the squared distance between two centers is.
}

// A center that's exactly a radius away is inside, but 0.3 / 0.1 comes out just under 3. This
// makes up for that rounding, and adds less than a nanometer to any radius.
const rounding_allowance = 1.0 + 8.0 * F64.epsilon()

pub fn Area.new(center: Spot, radius_meters: Spread, cell_meters: Meters) -> Area {
  claim never panics
  claim if radius_meters == 0.0 { result.radius_squared == 0 }

  cells = radius_meters / cell_meters
  squared = (cells * cells * rounding_allowance).to_int()
    else panic("the plan's ranges keep this in an Int")
  Area { center, radius_squared: squared }
}

// How many columns or rows it reaches from its center.
fn Area.reach(self) -> Int { @radius_squared.isqrt() }

fn Area.has(self, spot: Spot) -> Bool {
  (dx, dy) = (spot.x - @center.x, spot.y - @center.y)
  dx * dx + dy * dy <= @radius_squared
}

pub spec fn Area.covers(self, spot: Spot) -> Bool {
  (dx, dy) = (spot.x - @center.x, spot.y - @center.y)
  dx * dx + dy * dy <= @radius_squared
}

spec fn Area.has_land(self, ground: Ground, spot: Spot) -> Bool {
  @covers(spot) and ground.is_land(spot)
}

// Picks any of the area's land, each cell as likely as the others.
pub fn Area.choose_land(self, ground: Ground, edit rng: Rng) -> Spot {
  require ground.is_land(@center)
  claim @has_land(ground, result)
  claim if @radius_squared == 0 { result == @center }

  bounds = @bounds_within(ground.land_bounds)
  @guess_land(ground, bounds, edit rng) else @choose_listed_land(ground, bounds, edit rng)
}

// The part of `limits` that's in the square around the area.
fn Area.bounds_within(self, limits: Bounds) -> Bounds {
  reach = @reach()
  Bounds {
    west: max(@center.x - reach, limits.west),
    east: min(@center.x + reach, limits.east),
    north: max(@center.y - reach, limits.north),
    south: min(@center.y + reach, limits.south),
  }
}

// If this many guesses all miss, there's so little land that it's quicker to list it.
const most_guesses = 64

fn Area.guess_land(self, ground: Ground, bounds: Bounds, edit rng: Rng) -> Spot? {
  claim if result is some(spot) { @has_land(ground, spot) }

  for _ in 0..most_guesses {
    spot = Spot {
      x: rng.between(bounds.west, bounds.east),
      y: rng.between(bounds.north, bounds.south),
    }

    if @has(spot) and ground.is_land(spot) { return spot }
  }

  none
}

fn Area.choose_listed_land(self, ground: Ground, bounds: Bounds, edit rng: Rng) -> Spot {
  claim @has_land(ground, result)

  var strips = List<Strip>()
  for y in bounds.north..bounds.south + 1 {
    invariant every strip in strips {
      every x in strip.west..=strip.east { @has_land(ground, Spot { x, y: strip.y }) }
    }

    strips.append(ground.land_along(@row(y)))
  }

  index = rng.weighted(strips.map(strip => F64(strip.size()))) else panic("the center is land")
  strip = strips[index]
  Spot { x: rng.between(strip.west, strip.east), y: strip.y }
}

// The area's cells in one of its rows.
fn Area.row(self, y: Int) -> Strip {
  claim result.y == y
    and every x: Int { @covers(Spot { x, y }) == (result.west <= x <= result.east) }

  half = (@radius_squared - (y - @center.y) * (y - @center.y)).isqrt()
  Strip { y, west: @center.x - half, east: @center.x + half }
}

pub spec fn Area.is_buried_by(self, flow: Field) -> Bool {
  any spot: Spot { @covers(spot) and flow.is_buried(spot) }
}

// Whether one of the area's cells has this much lava, or it's 0.
spec fn Area.has_depth(self, flow: Field, liters: Int) -> Bool {
  liters == 0 or any spot: Spot {
    @covers(spot) and flow.is_buried(spot) and flow.lava.at(spot) == liters
  }
}

spec fn Area.is_deepest(self, flow: Field, liters: Int) -> Bool {
  @has_depth(flow, liters) and every spot: Spot {
    if @covers(spot) and flow.is_buried(spot) { flow.lava.at(spot) <= liters }
  }
}

pub spec fn Area.depth(self, flow: Field) -> Int {
  claim @is_deepest(flow, result)

  flow.buried
      .map(spot => if @covers(spot) and flow.is_buried(spot) { flow.lava.at(spot) } else { 0 })
      .max()
    else 0
}

// The most lava on any one of the area's cells, in liters.
pub fn Area.deepest(self, flow: Field) -> Int {
  claim result == @depth(flow) and result >= 0
  claim (result > 0) == @is_buried_by(flow)

  // This runs for each village in each trial, so it searches the smaller of the flow and the area.
  if flow.buried.size < (2 * @reach() + 1).pow(2) {
    @search_flow(flow)
  } else {
    @search_square(flow)
  }
}

fn Area.search_flow(self, flow: Field) -> Int {
  claim @is_deepest(flow, result)

  var most = 0
  for done, spot in flow.buried {
    invariant @has_depth(flow, most)
    invariant every other in flow.buried[..done] {
      if @covers(other) { flow.lava.at(other) <= most }
    }

    if @has(spot) { most = max(most, flow.lava.at(spot)) }
  }

  most
}

fn Area.search_square(self, flow: Field) -> Int {
  claim @is_deepest(flow, result)

  reach = @reach()
  prove every spot: Spot {
    if @covers(spot) {
      (spot.x - @center.x).abs() <= reach and (spot.y - @center.y).abs() <= reach
    }
  }

  var most = 0
  for y in max(@center.y - reach, 0)..min(@center.y + reach + 1, flow.lava.rows) {
    invariant @has_depth(flow, most)
    invariant every other: Spot {
      if @covers(other) and flow.is_buried(other) and other.y < y { flow.lava.at(other) <= most }
    }

    for x in max(@center.x - reach, 0)..min(@center.x + reach + 1, flow.lava.columns) {
      invariant every other: Spot {
        if @covers(other) and flow.is_buried(other) and (other.y, other.x) < (y, x) {
          flow.lava.at(other) <= most
        }
      }

      spot = Spot { x, y }
      if @has(spot) { most = max(most, flow.lava.at(spot)) }
    }
  }

  most
}
