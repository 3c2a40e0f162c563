import random
import ./esri
import ./grid { Spot }
import ./heights { Height }
import ./plan { Eruption, Village }
import ./sample
import ./simulation
import ./terrain { Terrain }
import ./viewer

// Two cells, each 600 units wide on the page. Every eruption buries just the west one.
fn poster_of(villages: List<Village>) -> Text {
  plan = Plan {
    title: "Fire & <Ice>",
    cell_meters: 100.0,
    vents: [Vent { name: "Maw", spot: Spot { x: 0, y: 0 } }],
    eruptions: [Eruption { cubic_meters: 100.0 }],
    villages,
  }

  site = Site { terrain: Terrain(heights.parse("0 50")), plan }
  draw(site, simulation.run(site.terrain, plan, 1, 3, 1), 1)
}

test "vents and villages are marked at the centers of their cells" {
  svg = poster_of([Village { name: "Ash", spot: Spot { x: 1, y: 0 } }])
  expect svg.contains("<path d='M340 430m") and svg.contains(">Maw</text>")
  expect svg.contains(`<circle cx="940" cy="430"`) and svg.contains(">Ash</text>")
}

test "names can't break the file" {
  svg = poster_of([Village { name: "</svg>\u{1}", spot: Spot { x: 1, y: 0 } }])
  expect svg.contains("Fire &amp; &lt;Ice&gt;") and svg.contains("&lt;/svg&gt;\u{fffd}")
}

test "the panel ranks the villages, and has a true scale" {
  svg = poster_of([
    Village { name: "Safe", spot: Spot { x: 1, y: 0 } },
    Village { name: "Doomed", spot: Spot { x: 0, y: 0 } },
  ])
  (_, some(side)) = svg.cut_text("The villages buried most often") else panic("it has a ranking")
  words = side.split_text("</text>").map(part => part.cut_last('>').1 else "")
  expect words[1..9].join("|")
    == "1|Doomed|100%|0.0 m deep, mostly from Maw|2|Safe|0%|Not reached in any trial"
  expect words[10..14].join("|") == "Hardened on the map|100%|Left the map’s edge|0%"
  expect svg.contains("v7h120") and svg.contains(">20 m</text>")
}

test "the panel copes with no villages, or many" {
  expect not poster_of([]).contains("The villages")
  expect poster_of(List.filled(20, Village { name: "Ash", spot: Spot { x: 1, y: 0 } }))
    .contains("and 6 more")
}

test "the small maps show single trials, and no more than were run" {
  expect poster_of([]).count("Maw, 100 m³") == 3
}

fn site_on(columns: Int, rows: Int, meters: fn(Spot) -> Int) -> Site {
  Site {
    terrain: sample.land(columns, rows, meters),
    plan: Plan {
      cell_meters: 10.0,
      vents: [Vent { name: "Maw", spot: Spot { x: 1, y: 0 }, spread_meters: 10.0 }],
      eruptions: [Eruption { cubic_meters: 1500.0 }],
      villages: [Village { name: "Ash", spot: Spot { x: 3, y: 1 } }],
    },
  }
}

fn picture_of(site: Site, seed: Int, trials: Int) -> viewer.Picture {
  viewer.view(draw(site, simulation.run(site.terrain, site.plan, seed, trials, 1), seed))
}

fn is_near(a: viewer.Point, b: viewer.Point) -> Bool { (a.x - b.x).abs() + (a.y - b.y).abs() < 0.1 }

type Side = Int where 4 <= it <= 8
type Trials = Int where 1 <= it <= 250

test "on any ground, the large map matches its key, and the small ones are the first trials" (
  columns: Side,
  rows: Side,
  trials: Trials,
  seed: Int,
) {
  var rng = random.new(seed)
  site = site_on(columns, rows, spot => rng.below(4) - spot.x - spot.y)
  picture = picture_of(site, seed, trials)
  flows = sample.flows(site.terrain, site.plan, seed, trials)
  expect picture.insets.size == 1 + min(trials, 4)
  large = picture.insets[0]
  for y in 0..rows {
    for x in 0..columns {
      burials = flows.count(flow => flow.is_buried(Spot { x, y }))
      expect large.paints_at(large.center(x, y, columns, rows)) == picture.key_for(burials, trials)
      for number, small in picture.insets[1..] {
        is_painted = not small.paints_at(small.center(x, y, columns, rows)).is_empty()
        expect is_painted == flows[number].is_buried(Spot { x, y })
      }
    }
  }

  expect is_near(picture.circles[0], large.center(3, 1, columns, rows))
  expect is_near(picture.triangles[0], large.center(1, 0, columns, rows))
  for number, small in picture.insets[1..] {
    opening = flows[number].vent
    expect is_near(picture.triangles[1 + number], small.center(opening.x, opening.y, columns, rows))
  }
}

test "the relief's highest tint is on the summit, even if the ground was averaged" {
  (columns, rows, summit) = each((9, 5, Spot { x: 6, y: 1 }), (1500, 12, Spot { x: 1201, y: 4 }))
  site = site_on(
    columns,
    rows,
    spot => 100 - 20 * min((spot.x - summit.x).abs() + (spot.y - summit.y).abs(), 5),
  )
  map = picture_of(site, 1, 1).insets[0]
  tints = map.shapes.filter(
    shape => shape.is_relief and not ["#1d2433", "#fffdf4"].has(shape.paint.color)
  )
  expect tints.all(tint => tint.covers(map.center(summit.x, summit.y, columns, rows)))
  expect tints.count(tint => tint.covers(map.center(0, rows - 1, columns, rows))) == 1
}

fn is_labeled(picture: viewer.Picture, words: Str, x: F64, y: F64) -> Bool {
  picture.labels.any(label => {
    label.words == words and (label.at.x - x).abs() < 10.0 and (label.at.y - y).abs() < 10.0
  })
}

test "the numbers along the edges are the plan's columns and rows" {
  picture = picture_of(site_on(6, 4, _ => 0), 1, 1)
  map = picture.insets[0]
  for x in 0..6 {
    expect is_labeled(picture, "{x}", map.center(x, 0, 6, 4).x, map.corner.y)
  }

  for y in 0..4 {
    expect is_labeled(picture, "{y}", map.corner.x, map.center(0, y, 6, 4).y)
  }
}

// A level survey grid, with the numbers along its top and down its left side.
fn surveyed(
  columns: Int,
  rows: Int,
  keys: Str,
) -> (viewer.Inset, List<viewer.Label>, List<viewer.Label>) {
  placement =
    esri.parse("ncols {columns}\nnrows {rows}\n{keys}\n{"0 ".repeat(columns * rows)}").placement
  var site = site_on(columns, rows, _ => 0)
  site.plan.cell_meters = placement.cell_meters()
  site.plan.eruptions = [Eruption { cubic_meters: 1.0 }]
  site.placement = placement
  picture = picture_of(site, 1, 1)
  map = picture.insets[0]
  numbers = picture.labels.filter(label => label.words.to_float() is not none)
  (
    map,
    numbers.filter(label => label.at.y < map.corner.y),
    numbers.filter(label => label.at.x < map.corner.x),
  )
}

test "a survey grid's edges are numbered in round map coordinates, each in its true place" {
  (map, top, left) = surveyed(
    40,
    20,
    each(
      "xllcorner 500070\nyllcenter 3150045\ncellsize 50",
      "xllcenter 500095\nyllcorner 3150020\ncellsize 50",
    ),
  )
  expect top.map(label => label.words) == List.filled_by(10, i => "{500_200 + 200 * i}")
  expect left.map(label => label.words) == List.filled_by(5, i => "{3_150_200 + 200 * i}")
  for i, label in top {
    expect (label.at.x - map.corner.x - map.width * F64(130 + 200 * i) / 2000.0).abs() < 0.1
  }

  // The words' baseline is 4 units below their tick, and they have room on the page.
  for i, label in left {
    expect (label.at.y - 4.0 - map.corner.y - map.height * F64(820 - 200 * i) / 1000.0).abs() < 0.1
    expect label.at.x > 8.0 * F64(label.words.size)
  }
}

test "a tiny grid is numbered in parts of a meter, and a thin one still has a number on each edge" {
  (_, top, _) = surveyed(6, 4, "xllcorner -0.21\nyllcorner 0\ncellsize 0.1")
  expect top.map(label => label.words) == ["-0.2", "-0.1", "0", "0.1", "0.2", "0.3"]
  (_, _, left) = surveyed(500, 2, "xllcorner 0\nyllcorner 1013\ncellsize 10")
  expect left.map(label => label.words) == ["1020"]
}

test "a grid that's absurdly far away is still drawn" {
  (map, _, _) =
    surveyed(6, 4, "xllcorner {each("1e20", "-1.7e308")}\nyllcorner 1e-300\ncellsize 10")
  expect map.width > 0.0
}

test "a north arrow stands beside the large map, and points up at its N" {
  (columns, rows) = each((6, 4), (4, 90), (90, 2))
  picture = picture_of(site_on(columns, rows, _ => 0), 1, 1)
  map = picture.insets[0]
  [arrow] = picture.polygons else panic("there's one arrow")
  expect is_labeled(picture, "N", arrow[0].x, arrow[0].y)
  expect arrow[1..].all(corner => corner.y > arrow[0].y)
  expect arrow.all(corner => 0.0 < corner.x - map.corner.x - map.width < 40.0)
}

test "the wall gives the same ranks, shares and totals as the table" {
  var site = site_on(6, 4, spot => -spot.x - spot.y)
  site.plan.villages = List.filled_by(4, y => Village { name: "V{y}", spot: Spot { x: 3, y } })
  outcome = simulation.run(site.terrain, site.plan, 1, 200, 1)
  rows = report.standings(site.plan, outcome)
  expect rows[0].burials < 200 and rows[0].burials > rows[3].burials > 0 and outcome.off_map > 0

  picture = viewer.view(draw(site, outcome, 1))
  words = picture.words()
  bars = picture.rectangles
    .filter(shape => shape.paint.color == "#c8321e")
    .map(bar => bar.loops[0][1].x - bar.loops[0][0].x)
  for index, row in rows {
    expect words.contains(
      "|{row.rank}|{row.village.name}|{report.percent(row.burials, 200)}|{row.depth()} deep"
    )
    expect (bars[index] / bars[0] - F64(row.burials) / F64(rows[0].burials)).abs() < 1e-6
    badge = picture.insets[0].center(3, row.village.spot.y, 6, 4)
    expect is_labeled(picture, "{row.rank}", badge.x, badge.y)
  }

  expect words.contains("Hardened on the map|{report.percent(outcome.on_land, outcome.erupted)}|")
  expect words.contains("Left the map’s edge|{report.percent(outcome.off_map, outcome.erupted)}|")
}

test "a village with a radius is outlined to scale, by a thin line that's clipped to the map" {
  (columns, rows) = each((6, 4), (40, 90))
  var site = site_on(columns, rows, _ => 0)
  site.plan.villages += [
    Village { name: "Inland", spot: Spot { x: 2, y: 1 }, radius_meters: 14.0 },
    Village { name: "Coast", spot: Spot { x: 0, y: 3 }, radius_meters: 35.0 },
  ]

  picture = picture_of(site, 1, 1)
  map = picture.insets[0]
  expect map.rings.size == 4  // Each has a pale line and a dark one.
  for index, ring in map.rings {
    village = site.plan.villages[1 + index / 2]
    expect is_near(ring.center, map.center(village.spot.x, village.spot.y, columns, rows))
    expect (ring.radius / map.width * F64(10 * columns) - village.radius_meters).abs() < 1e-6
    expect 1.0 < ring.line_width < 3.0
  }

  // The only rings that aren't clipped are the key's, beside its words.
  key = picture.labels.first_where(label => label.words.contains("anywhere inside it counts"))
    else panic("the key explains the outline")
  expect picture.rings.size == 2
  expect picture.rings.all(
    ring => is_labeled(picture, key.words, ring.center.x + ring.radius, ring.center.y)
  )
}

test "if no village has a radius, neither the map nor its key has an outline" {
  picture = picture_of(site_on(6, 4, _ => 0), 1, 1)
  expect picture.rings.is_empty() and picture.insets[0].rings.is_empty()
  expect not picture.labels.any(label => label.words.contains("outline"))
}

test "the wall counts lava in a village's outskirts" {
  svg = poster_of([
    Village { name: "Dot", spot: Spot { x: 1, y: 0 } },
    Village { name: "Wide", spot: Spot { x: 1, y: 0 }, radius_meters: 100.0 },
  ])
  words = viewer.view(svg).words()
  expect words.contains(
    "|1|Wide|100%|0.0 m deep, mostly from Maw|2|Dot|0%|Not reached in any trial|"
  )
}

test "a name goes outside a small outline, and stays by the badge in a large one" {
  // A meter is 6 units on the page, and a name starts 3 units beyond what it keeps clear of.
  (meters, clearance) = each((1.0, 10.0), (3.0, 18.0), (30.0, 10.0))
  picture = viewer.view(poster_of([
    Village { name: "Ash", spot: Spot { x: 1, y: 0 }, radius_meters: meters },
  ]))
  name = picture.labels.first_where(label => label.words == "Ash") else panic("it's named")
  expect name.at.x == picture.circles[0].x + clearance + 3.0
}

fn with_sea(site: Site, sea_meters: Height) -> Site {
  Site {
    terrain: Terrain(site.terrain.heights, sea_meters),
    plan: Plan { ..site.plan, sea_meters },
  }
}

fn sea_swatch(picture: viewer.Picture) -> viewer.Paint? {
  name = try picture.labels.first_where(label => label.words.starts_with("The sea"))
  beside = viewer.Point { x: name.at.x - 15.0, y: name.at.y - 4.0 }
  picture.rectangles.last_where(shape => shape.covers(beside))?.paint
}

test "on all five maps the sea is as in the key, and the land beside it keeps its shade" (
  columns: Side,
  rows: Side,
  seed: Int,
) {
  var rng = random.new(seed)
  site = with_sea(
    site_on(columns, rows, spot => if spot == Spot { x: 1, y: 0 } { 4 } else { rng.below(5) - 1 }),
    0.0,
  )
  burials = simulation.run(site.terrain, site.plan, seed, 40, 1).burials
  picture = picture_of(site, seed, 40)
  water = sea_swatch(picture) else panic("the key names the sea")
  expect water == viewer.Paint { color: "#a4cbe8", opacity: 1.0 }
  expect picture.insets.size == 5 and picture.insets.all(map => 0.5 < map.coast_width < 1.5)
  for index, is_sea in site.terrain.sea.cells {
    spot = burials.spot_at(index)
    paints = picture.insets.map(map => map.paints_at(map.center(spot.x, spot.y, columns, rows)))
    if is_sea {
      expect paints.all(stack => stack.last() == water)
    } else {
      expect paints[0] == picture.key_for(burials.at(spot), 40)
      expect not paints.any(stack => stack.has(water))
    }
  }
}

test "the shading runs right up to the coast, and not over the water to the far shore" {
  // The vent is on the west shore of a channel, which no lava can cross.
  var site = with_sea(site_on(6, 3, spot => if spot.x == 3 { -500 } else { 30 - 5 * spot.x }), 0.0)
  site.plan.vents = [Vent { name: "Maw", spot: Spot { x: 2, y: 0 } }]
  picture = picture_of(site, 1, 20)
  map = picture.insets[0]

  // These are a tenth of a cell from the water.
  expect map.paints_at(map.center(14, 2, 30, 15)) == picture.key_for(20, 20)
  expect map.paints_at(map.center(20, 2, 30, 15)).is_empty()
}

test "the sea's depth doesn't show in the relief" {
  maps = [0, -9000].map(depth => {
    site = with_sea(site_on(6, 4, spot => if spot.x > 3 { depth } else { 9 - spot.x }), 0.0)
    draw(site, simulation.run(site.terrain, site.plan, 1, 3, 1), 1)
  })

  expect maps[0] == maps[1]
}

test "the wall gives all three shares if the plan has a sea, and otherwise doesn't mention it" {
  dry = site_on(6, 4, spot => 5 - spot.x - spot.y)
  expect not picture_of(dry, 1, 1).labels.any(label => label.words.contains("sea"))

  site = with_sea(dry, each(1.0, -100.0))
  outcome = simulation.run(site.terrain, site.plan, 1, 50, 1)
  shares = [outcome.on_land, outcome.in_sea, outcome.off_map].map(
    liters => report.percent(liters, outcome.erupted)
  )
  expect picture_of(site, 1, 50)
    .words()
    .contains(
      "|Hardened on land|{shares[0]}|Entered the sea|{shares[1]}|Left the map’s edge|{shares[2]}|"
    )
}

test "a fissure is one thin line with one name, and the key explains it" {
  var site = site_on(40, 30, _ => 0)
  site.plan.vents.insert(0, Vent {
    name: "Rift",
    spot: Spot { x: 9, y: 25 },
    to: Spot { x: 15, y: 5 },
  })

  picture = picture_of(site, 1, 4)
  map = picture.insets[0]
  [pale, dark, key_pale, key_dark] =
    picture.strokes else panic("the map and the key have a line each")
  for (line, sample) in [(pale, key_pale), (dark, key_dark)] {
    expect is_near(line.start, map.center(9, 25, 40, 30))
    expect is_near(line.end, map.center(15, 5, 40, 30))
    expect line.color == sample.color and line.width == sample.width
  }

  expect 1.0 < dark.width < pale.width < 4.0 and dark.color != pale.color
  words = "A fissure. Lava can erupt from any land along it."
  expect is_labeled(picture, words, key_dark.end.x, key_dark.end.y)

  middle = map.center(12, 15, 40, 30)
  expect picture.labels.count(label => label.words == "Rift") == 1
  expect is_labeled(picture, "Rift", middle.x + 13.0, middle.y)

  // The triangles are the other vent's, the four small maps' and the key's.
  expect picture.triangles.size == 6 and is_near(picture.triangles[0], map.center(1, 0, 40, 30))
}

test "the small maps mark where a fissure opened" {
  var site = site_on(40, 30, _ => 0)
  site.plan.vents = [Vent { name: "Rift", spot: Spot { x: 9, y: 25 }, to: Spot { x: 15, y: 5 } }]
  picture = picture_of(site, 1, 4)
  for number, (chosen, _) in sample.trials(site.terrain, site.plan, 1, 4) {
    opening = chosen.opening
    small = picture.insets[1 + number]
    expect is_near(picture.triangles[number], small.center(opening.x, opening.y, 40, 30))
  }
}

test "a vent whose far end is its own cell has an ordinary vent's map, with no line or key for one" {
  var site = site_on(6, 4, spot => -spot.x)
  ordinary = picture_of(site, 1, 50)
  expect ordinary.strokes.is_empty()
  expect not ordinary.labels.any(label => label.words.contains("fissure"))

  site.plan.vents[0].to = site.plan.vents[0].spot
  expect picture_of(site, 1, 50) == ordinary
}

test "a village that has no bar has that room for its name" {
  name = "WAIMANALO HOMESTEADS"
  svg = poster_of([
    Village { name, spot: Spot { x: 0, y: 0 } },
    Village { name, spot: Spot { x: 1, y: 0 } },
  ])
  words = viewer.view(svg).words()
  expect words.contains("|1|WAIMANALO HOMES…|100%|") and words.contains("|2|{name}|0%|")
}

test "a map that's too narrow for a caption still shows the start of its vent's name" {
  var site = site_on(4, 90, _ => 0)
  site.plan.vents[0].name = "Northwest flank"
  expect picture_of(site, 1, 1).labels.any(label => label.words == "Northwe…, 1,500 m³")
}
