// What a field's claims mean for ridges. None of this is run.
part of field

spec fn share_a_side(a: Spot, b: Spot) -> Bool { (a.x - b.x).abs() + (a.y - b.y).abs() == 1 }

// Take any basin around the vent, whose rim is nowhere lower than `rim`. Until some of the lava in
// the basin stands higher than that, there's none on the rim or beyond it.
pub proof fn ridges_hold(field: Field, basin: Set<Spot>, rim: Int, spot: Spot) {
  require basin.has(field.vent)
  require every inner: Spot, outer: Spot {
    if basin.has(inner) and not basin.has(outer) and share_a_side(inner, outer) {
      not field.ground.has(outer) or field.ground.at(outer) >= rim
    }
  }

  require every inner in basin {
    if field.is_buried(inner) { top(field.ground, field.lava, inner) <= rim }
  }

  require field.is_buried(spot)
  claim basin.has(spot)
  decreases top(field.ground, field.lava, field.vent) - top(field.ground, field.lava, spot)

  if spot != field.vent {
    feeder = field.arrivals.at(spot).behind(spot)
    ridges_hold(field, basin, rim, feeder)
  }
}

// Whether `spot` is one of the ring of cells just outside `area`.
spec fn is_on_rim(area: Set<Spot>, spot: Spot) -> Bool {
  not area.has(spot) and any inner in area { share_a_side(inner, spot) }
}

// The same for a rim that rises and falls, as a valley's sides and a dam across it do. Each cell of
// the rim only has to be as high as the lava that touches it, so the vent may be far above it.
pub proof fn dams_hold(field: Field, valley: Set<Spot>, spot: Spot) {
  require valley.has(field.vent)
  require every inner: Spot, crest: Spot {
    if valley.has(inner)
        and field.is_buried(inner)
        and field.ground.has(crest)
        and is_on_rim(valley, crest)
        and touch(inner, crest) {
      top(field.ground, field.lava, inner) <= field.ground.at(crest)
    }
  }

  require field.is_buried(spot)
  claim valley.has(spot)
  decreases top(field.ground, field.lava, field.vent) - top(field.ground, field.lava, spot)

  if spot != field.vent {
    feeder = field.arrivals.at(spot).behind(spot)
    dams_hold(field, valley, feeder)
    prove valley.has(spot)
      or is_on_rim(valley, spot)
      or (is_on_rim(valley, Spot { x: spot.x, y: feeder.y })
        and is_on_rim(valley, Spot { x: feeder.x, y: spot.y }))
  }
}

// The cells that lava passed through, from the vent to a buried spot.
spec fn route(field: Field, spot: Spot) -> [Spot] {
  require field.is_buried(spot)
  claim result.size >= 1 and result[0] == field.vent and result[result.size - 1] == spot
  claim every i in 1..result.size {
    can_spill(field.ground, field.lava, result[i - 1], result[i])
  }

  decreases top(field.ground, field.lava, field.vent) - top(field.ground, field.lava, spot)

  if spot == field.vent { return [spot] }
  route(field, field.arrivals.at(spot).behind(spot)) + [spot]
}

// Whether a step lands on a ridge, or slips between two of its cells that meet at a corner.
spec fn crosses(ridge: Set<Spot>, source: Spot, target: Spot) -> Bool {
  ridge.has(target)
    or (ridge.has(Spot { x: source.x, y: target.y })
      and ridge.has(Spot { x: target.x, y: source.y }))
}

// Take any cells that are at least as high as `crest`. They needn't enclose anything, so they may
// be a spur that lava can also go around. Wherever the route to a buried spot crosses them, the
// lava just behind that place stands higher than the crest.
pub proof fn spurs_hold(field: Field, ridge: Set<Spot>, crest: Int, spot: Spot) {
  require every cell in ridge { field.ground.has(cell) and field.ground.at(cell) >= crest }
  require field.is_buried(spot)

  spec way = route(field, spot)
  claim every i in 1..way.size {
    if crosses(ridge, way[i - 1], way[i]) {
      field.is_buried(way[i - 1]) and top(field.ground, field.lava, way[i - 1]) > crest
    }
  }
}
