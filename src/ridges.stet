// What a field's claims mean for ridges. None of this is run.
part of field

spec fn share_a_side(a: Spot, b: Spot) -> Bool { (a.x - b.x).abs() + (a.y - b.y).abs() == 1 }

// Whether `spot` is one of the ring of cells just outside `area`.
spec fn is_on_rim(area: Set<Spot>, spot: Spot) -> Bool {
  not area.has(spot) and any inner in area { share_a_side(inner, spot) }
}

// Take any rim around the vent, such as a crater's, or a valley's sides and a dam across it. Until
// some of the lava inside stands higher than a cell of the rim that it touches, there's none on the
// rim or beyond it. So the rim may rise and fall, and the vent may be far above it.
pub proof fn dams_hold(field: Field, valley: Set<Spot>, spot: Spot) {
  require valley.has(field.vent)
  require every inner: Spot, crest: Spot {
    if valley.has(inner)
        and field.is_buried(inner)
        and field.ground.has(crest)
        and is_on_rim(valley, crest)
        and touch(inner, crest) {
      top(field.ground, field.lava, inner) <= field.ground.at(crest)
    }
  }

  require field.is_buried(spot)
  claim valley.has(spot)
  decreases top(field.ground, field.lava, field.vent) - top(field.ground, field.lava, spot)

  if spot != field.vent {
    feeder = field.arrivals.at(spot).behind(spot)
    dams_hold(field, valley, feeder)
    prove valley.has(spot)
      or is_on_rim(valley, spot)
      or (is_on_rim(valley, Spot { x: spot.x, y: feeder.y })
        and is_on_rim(valley, Spot { x: feeder.x, y: spot.y }))
  }
}

// The cells that lava passed through, from the vent to a buried spot.
spec fn route(field: Field, spot: Spot) -> [Spot] {
  require field.is_buried(spot)
  claim result.size >= 1 and result[0] == field.vent and result[result.size - 1] == spot
  claim every i in 1..result.size {
    can_spill(field.ground, field.lava, result[i - 1], result[i])
  }

  decreases top(field.ground, field.lava, field.vent) - top(field.ground, field.lava, spot)

  if spot == field.vent { return [spot] }
  route(field, field.arrivals.at(spot).behind(spot)) + [spot]
}

// Whether a step lands on a ridge, or slips between two of its cells that meet at a corner.
spec fn crosses(ridge: Set<Spot>, source: Spot, target: Spot) -> Bool {
  ridge.has(target)
    or (ridge.has(Spot { x: source.x, y: target.y })
      and ridge.has(Spot { x: target.x, y: source.y }))
}

// Take any cells that are at least as high as `crest`. They needn't enclose anything, so they may
// be a spur that lava can also go around. Wherever the route to a buried spot crosses them, the
// lava just behind that place stands higher than the crest.
pub proof fn spurs_hold(field: Field, ridge: Set<Spot>, crest: Int, spot: Spot) {
  require every cell in ridge { field.ground.has(cell) and field.ground.at(cell) >= crest }
  require field.is_buried(spot)

  spec way = route(field, spot)
  claim every i in 1..way.size {
    if crosses(ridge, way[i - 1], way[i]) {
      field.is_buried(way[i - 1]) and top(field.ground, field.lava, way[i - 1]) > crest
    }
  }
}
