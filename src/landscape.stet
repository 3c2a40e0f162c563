// Makes a volcano's ground from random numbers: a cone among old hills, cut by streams.
import math { tau }
import random { Rng }
import shading
import vectors { Vec2, vec2 }
import ./field { Direction }
import ./grid { Grid, Spot }

pub const map_meters = 20_000.0  // From west to east. The map is three quarters as tall.

// A place in meters from the north-west corner.
pub type Place = Vec2<F64>

pub data Landscape {
  meters: Grid<F64>,
  catchment: Grid<F64>,  // The square kilometers that drain through each cell.
  summit: Place,
}

pub fn heading(angle: F64) -> Place { vec2(angle.cos(), angle.sin()) }

// Rolling noise, from about -1 to 1, whose largest bumps are `size` meters apart.
fn rolling(at: Place, size: F64) -> F64 {
  var total = 0.0, scale = 1.0, point = at / size
  for _ in 0..5 {
    total += scale * (2.0 * F64(shading.noise(point.to_f32())) - 1.0)
    scale *= 0.5

    // Each finer layer is turned, so that the noise's own grid doesn't show.
    point = vec2(1.6 * point.x - 1.2 * point.y + 7.0, 1.2 * point.x + 1.6 * point.y + 3.0)
  }

  total / 1.5
}

fn cone(distance: F64, height: F64, reach: F64) -> F64 {
  height * (-(distance * distance + 0.02 * reach * reach).sqrt() / reach).exp()
}

fn bump(distance: F64, radius: F64) -> F64 { (-(distance / radius).powi(2)).exp() }

fn place_of(spot: Spot, cell_meters: F64) -> Place { vec2(F64(spot.x), F64(spot.y)) * cell_meters }

// The neighbor that a cell drains to. Jitter keeps streams from running in straight lines.
fn outlet(meters: Grid<F64>, spot: Spot, edit rng: Rng) -> Spot? {
  var best: Spot? = none, steepest = 0.0
  for direction in Direction.all {
    next = direction.ahead(spot)
    if not meters.has(next) { continue }
    run = if direction.is_diagonal() { 1.414 } else { 1.0 }
    slope = (meters.at(spot) - meters.at(next)) / run * (0.5 + rng.float())
    if slope > steepest { (best, steepest) = (next, slope) }
  }

  best
}

// Lowers each cell toward its outlet, by more where more water passes. Returns the catchments.
fn cut_streams(edit meters: Grid<F64>, cell_meters: F64, edit rng: Rng) -> Grid<F64> {
  var uphill = List.filled_by(meters.cells.size, index => meters.spot_at(index))
  uphill.sort_by_int(spot => (meters.at(spot) * 1000.0).to_int() else panic("heights are finite"))
  outlets = uphill.map(spot => outlet(meters, spot, edit rng))

  var catchment = Grid.filled(meters.columns, meters.rows, (cell_meters / 1000.0).powi(2))
  for index, spot in reverse uphill {
    if outlets[index] is some(next) { catchment.set(next, catchment.at(next) + catchment.at(spot)) }
  }

  for index, spot in uphill {
    next = outlets[index] else continue
    power = 42.0 * catchment.at(spot).sqrt() / cell_meters
    meters.set(spot, (meters.at(spot) + power * meters.at(next)) / (1.0 + power))
  }

  catchment
}

// Lets steep banks slump, which widens a stream's cut into a valley.
fn slump(meters: Grid<F64>) -> Grid<F64> {
  Grid.filled_by(meters.columns, meters.rows, spot => {
    var height = meters.at(spot)
    for direction in Direction.all {
      next = direction.ahead(spot)
      if meters.has(next) { height += 0.05 * (meters.at(next) - meters.at(spot)) }
    }

    height
  })
}

pub fn make(columns: Int, edit rng: Rng) -> Landscape {
  require columns >= 4

  cell_meters = map_meters / F64(columns)
  summit = vec2(8500.0 + 3000.0 * rng.float(), 6500.0 + 2000.0 * rng.float())
  peak_meters = 1900.0 + 700.0 * rng.float()
  old_peak = summit + heading(tau * rng.float()) * (3500.0 + 1500.0 * rng.float())
  noise_origin = vec2(rng.float(), rng.float()) * 1e6

  var meters = Grid.filled_by(columns, columns * 3 / 4, spot => {
    at = place_of(spot, cell_meters)
    noisy = at + noise_origin
    warped = at + vec2(rolling(noisy, 4000.0), rolling(noisy + 50_000.0, 4000.0)) * 450.0
    distance = (warped - summit).length()
    hills = 130.0 * rolling(noisy + 90_000.0, 3000.0) * (1.0 - 0.7 * bump(distance, 2500.0))
    520.0
      - 0.028 * distance
      + hills
      + cone(distance, peak_meters, 2900.0)
      + cone((warped - old_peak).length(), 0.4 * peak_meters, 1300.0)
  })

  var catchment = meters
  for _ in 0..18 {
    catchment = cut_streams(edit meters, cell_meters, edit rng)
    meters = slump(meters)
  }

  // The crater and the rough skin of old flows are younger than the valleys.
  finished = Grid.filled_by(meters.columns, meters.rows, spot => {
    at = place_of(spot, cell_meters)
    distance = (at - summit).length()
    crater = 260.0 * bump(distance, 520.0) - 380.0 * bump(distance, 260.0)
    meters.at(spot) + crater + 7.0 * rolling(at + noise_origin, 500.0)
  })

  Landscape { meters: finished, catchment, summit }
}
