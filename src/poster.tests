import ./heights
import ./plan { Eruption, Vent, Village }

// Two cells, each 600 units wide on the page. Every eruption buries just the west one.
fn poster_of(villages: List<Village>) -> Text {
  plan = Plan {
    title: "Fire & <Ice>",
    cell_meters: 100.0,
    vents: [Vent { name: "Maw", x: 0, y: 0 }],
    eruptions: [Eruption { cubic_meters: 100.0 }],
    villages,
  }

  site = Volcano { heights: heights.parse("0 50"), plan }
  draw(site, survey.run(site.heights, plan, 1, 3, 1), 1)
}

test "vents and villages are marked at the centers of their cells" {
  svg = poster_of([Village { name: "Ash", x: 1, y: 0 }])
  expect svg.contains("<path d='M340 430m") and svg.contains(">Maw</text>")
  expect svg.contains(`<circle cx="940" cy="430"`) and svg.contains(">Ash</text>")
}

test "names can't break the file" {
  svg = poster_of([Village { name: "</svg>\u{1}", x: 1, y: 0 }])
  expect svg.contains("Fire &amp; &lt;Ice&gt;") and svg.contains("&lt;/svg&gt;\u{fffd}")
}

test "the panel ranks the villages, and has a true scale" {
  svg = poster_of([Village { name: "Safe", x: 1, y: 0 }, Village { name: "Doomed", x: 0, y: 0 }])
  (_, some(side)) = svg.cut_text("The villages buried most often") else panic("it has a ranking")
  words = side.split_text("</text>").map(part => part.cut_last('>').1 else "")
  expect words[1..9].join("|")
    == "1|Doomed|100%|0.0 m deep, mostly from Maw|2|Safe|0%|Not reached in any trial"
  expect words[10..14].join("|") == "Hardened on the map|100%|Left the map’s edge|0%"
  expect svg.contains("v7h120") and svg.contains(">20 m</text>")
}

test "the panel copes with no villages, or many" {
  expect not poster_of([]).contains("The villages")
  expect poster_of(List.filled(20, Village { name: "Ash", x: 1, y: 0 })).contains("and 6 more")
}

test "the small maps show single trials, and no more than were run" {
  expect poster_of([]).count("Maw, 100 m³") == 3
}
