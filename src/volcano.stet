// Makes up a whole volcano from a seed: its heights, and a plan to go with them.
import math { tau }
import random { Rng }
import ./grid { Spot }
import ./heights { Height }
import ./landscape { Place, Landscape, heading }
import ./plan { Eruption, Plan, Vent, Village }
import ./site { Site }
import ./terrain { Terrain }

const name_starts = [
  "Al", "Bel", "Cas", "Dor", "Fon", "Gal", "Lin", "Mar", "Nic", "Pal", "Ran", "Sol", "Tor", "Val",
  "Zaf",
]

const name_ends = ["ara", "azzo", "eda", "ella", "eto", "ina", "osi", "ona", "uro", "ia"]

const compass = [
  "East", "Southeast", "South", "Southwest", "West", "Northwest", "North", "Northeast",
]

// No two are the same, since each starts differently.
fn make_names(count: Size, edit rng: Rng) -> List<Text> {
  rng.sample(name_starts, count).map(start => "{start}{name_ends[rng.below(name_ends.size)]}")
}

// The cell that holds a place, or the nearest one that's clear of the map's edge.
fn spot_near(land: Landscape, place: Place) -> Spot {
  cell = place / (landscape.map_meters / F64(land.meters.columns))
  margin = land.meters.rows / 15
  Spot {
    x: cell.x.round().to_int_clamped(margin, land.meters.columns - 1 - margin),
    y: cell.y.round().to_int_clamped(margin, land.meters.rows - 1 - margin),
  }
}

// The summit, and four vents spread around its flanks.
fn make_vents(land: Landscape, edit rng: Rng) -> List<Vent> {
  top = spot_near(land, land.summit)
  var vents: List<Vent> = [Vent { name: "Summit", spot: top, weight: 3.0, spread_meters: 600.0 }]
  first = rng.below(8)
  for quarter in 0..4 {
    eighth = (first + 2 * quarter) % 8
    angle = (F64(eighth) + 0.9 * (rng.float() - 0.5)) * tau / 8.0
    spot = spot_near(land, land.summit + heading(angle) * (1300.0 + 1000.0 * rng.float()))
    weight = F64(rng.between(1, 3))
    vents.push(Vent { name: "{compass[eighth]} flank", spot, weight, spread_meters: 500.0 })
  }

  vents
}

// The villages ring the mountain. People like water, so most take the wettest of many spots.
fn make_villages(land: Landscape, names: [Text], edit rng: Rng) -> List<Village> {
  List.filled_by(names.size, index => {
    spots = List.filled_by(if index % 4 == 0 { 1 } else { 150 }, _ => {
      angle = (F64(index) + 0.6 * rng.float()) * tau / F64(names.size)
      distance = 3800.0 + 1800.0 * F64(index % 2) + 1200.0 * rng.float()
      spot_near(land, land.summit + heading(angle) * distance)
    })

    wettest = spots.max_by(spot => land.catchment.at(spot)) else panic("there's at least one spot")
    Village { name: names[index], spot: wettest, radius_meters: 300.0 }
  })
}

pub fn make(seed: Int, columns: Int = 400) -> Site {
  require 4 <= columns <= 20_000

  var rng = random.new(seed)
  land = landscape.make(columns, edit rng)
  names = make_names(13, edit rng)
  plan = Plan {
    title: "Mount {names[0]}",
    cell_meters: landscape.map_meters / F64(columns),
    vents: make_vents(land, edit rng),
    eruptions: [
      Eruption { cubic_meters: 3e6, weight: 5.0 },
      Eruption { cubic_meters: 15e6, weight: 4.0 },
      Eruption { cubic_meters: 50e6, weight: 1.0 },
    ],
    villages: make_villages(land, names[1..], edit rng),
  }

  // Heights are kept to the decimeter, which makes their file short.
  heights = land.meters.map(meters => {
    Height.of((meters * 10.0).round() / 10.0) else panic("the volcano is a few kilometers high")
  })

  Site { terrain: Terrain(heights), plan }
}
