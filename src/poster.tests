import ./heights
import ./plan { Eruption, Vent, Village }

// Two cells, each 600 units wide on the page. Every eruption buries just the west one.
fn poster_of(villages: List<Village>) -> Text {
  plan = Plan {
    title: "Fire & <Ice>",
    cell_meters: 100.0,
    vents: [Vent { name: "Maw", x: 0, y: 0 }],
    eruptions: [Eruption { cubic_meters: 100.0 }],
    villages,
  }

  site = Volcano { heights: heights.parse("0 50"), plan }
  draw(site, survey.run(site.heights, plan, 1, 4, 1))
}

test "vents and villages are marked at the centers of their cells" {
  svg = poster_of([Village { name: "Ash", x: 1, y: 0 }])
  expect svg.contains("<path d='M340 430m") and svg.contains(">Maw</text>")
  expect svg.contains(`<circle cx="940" cy="430"`) and svg.contains(">Ash</text>")
}

test "names can't break the file" {
  svg = poster_of([Village { name: "</svg>\u{1}", x: 1, y: 0 }])
  expect svg.contains("Fire &amp; &lt;Ice&gt;") and svg.contains("&lt;/svg&gt;\u{fffd}")
}
