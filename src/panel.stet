// The column beside the map: its key, the villages' ranking, and where all the lava ended up.
import markup
import ./ink { fissure_mark, fitted_text, rank_badge, text, vent_mark, village_outline }
import ./labels { Line }
import ./lettering { Font }
import ./plan { Plan }
import ./report { Standing }
import ./shade { Band }
import ./tally { Tally }

pub const width = 400.0

// The ranking on the wall stops here. The printed table has every village.
const most_rows = 14

// Parts are added from the top down. `y` is where the next one goes.
pub type Panel { pub readonly parts: List<Html> = [], pub readonly y: F64 = 0.0 }

fn Panel.heading(edit self, words: Str) {
  @parts.push(text(0.0, @y + 17.0, :heading, words))
  @parts.push("<path d='M0 {@y + 27.0}h{width}' stroke='{ink.color}'/>")
  @y += 42.0
}

// The bands are stacked over the ground's color just as on the map, so that the colors match.
fn Panel.add_colors(edit self) {
  @heading("How often each spot was buried")
  @parts.push("<rect y='{@y}' width='{width}' height='26' fill='#d5d9cb'/>")
  swatch = width / F64(Band.all.size + 1)
  @parts.push(text(swatch / 2.0, @y + 17.0, :small, "never", :middle))
  for band in Band.all {
    x = swatch * F64(Int(band) + 1)
    @parts.push(
      "<rect x='{x}' y='{@y}' width='{width - x}' height='26' fill='{band.color}' opacity='{band.opacity}'/>"
    )
    share = if band.per_thousand == 0 { "once" } else { "{F64(band.per_thousand) / 10.0}%" }
    @parts.push(text(x, @y + 44.0, :small, share, :middle))
  }

  @y += 72.0
}

// `symbol` is drawn around the y that it's given.
fn Panel.add_symbol_row(edit self, symbol: fn(F64) -> Html, meaning: Str) {
  @y += 28.0
  @parts.push(symbol(@y))
  @parts.push(text(26.0, @y + 4.0, :small, meaning))
}

fn sea_swatch(y: F64) -> Html {
  "<rect x='1' y='{y - 7.0}' width='18' height='14' fill='{ink.sea_color}' stroke='{ink.coast_color}'/>"
}

fn Panel.add_symbols(edit self, plan: Plan, contour_meters: Int) {
  @parts.push(vent_mark(10.0, @y))
  @parts.push(text(26.0, @y + 4.0, :small, "Vent"))
  @parts.push(rank_badge(90.0, @y, 1))
  @parts.push(text(106.0, @y + 4.0, :small, "Village and its rank"))
  @parts.push(
    text(width, @y + 4.0, :small, "Contours every {contour_meters.with_commas()} m", :end)
  )
  if plan.vents.any(vent => vent.fissure() is not none) {
    @add_symbol_row(
      y => fissure_mark(Line { x1: 2.0, y1: y, x2: 18.0, y2: y }),
      "A fissure. Lava can erupt from any land along it.",
    )
  }

  if plan.villages.any(village => village.has_radius()) {
    @add_symbol_row(
      y => village_outline(10.0, y, 9.0, 1.0),
      "A village’s outline. Lava anywhere inside it counts as a burial.",
    )
  }

  if plan.has_sea() {
    @add_symbol_row(y => sea_swatch(y), "The sea. Lava that enters it buries nothing.")
  }
}

fn Panel.add_scale(edit self, meters_per_unit: F64) {
  meters = shade.round_number(110.0 * meters_per_unit)
  length = F64(meters) / meters_per_unit
  distance = if meters >= 1000 { "{(meters / 1000).with_commas()} km" } else { "{meters} m" }
  @parts.push(
    "<path d='M1 {@y + 26.0}v7h{length}v-7' fill='none' stroke='{ink.color}' stroke-width='2'/>"
  )
  @parts.push(text(length + 10.0, @y + 34.0, :small, distance))
  @y += 66.0
}

const name_x = 30.0
const bar_x = 218.0
const name_gap = 4.0

fn Panel.add_village(edit self, row: Standing, most_burials: Int, trials: Int) {
  (share, share_font) = (report.percent(row.burials, trials), Font.plain)
  next_x = if row.harm is none { width - share_font.width(share) } else { bar_x }
  name_room = next_x - name_gap - name_x
  @parts.push(rank_badge(11.0, @y + 10.0, row.rank))
  @parts.push(fitted_text(name_x, @y + 9.0, :village, row.village.name, name_room))
  @parts.push(text(width, @y + 9.0, share_font, share, :end))
  if row.harm is some(harm) {
    bar = 120.0 * F64(row.burials) / F64(most_burials)
    @parts.push("<rect x='{bar_x}' y='{@y - 3.0}' width='{bar}' height='12' fill='#c8321e'/>")
    (font, lead) = (Font.small, "{row.depth()} deep, mostly from ")
    source = font.fit(harm.worst_vent, width - name_x - font.width(lead))
    @parts.push(text(name_x, @y + 25.0, font, lead + source))
  } else {
    @parts.push(text(name_x, @y + 25.0, :small, "Not reached in any trial"))
  }

  @y += 42.0
}

fn Panel.add_ranking(edit self, standings: [Standing], trials: Int) {
  first = standings.first() else return
  @heading("The villages buried most often")
  @y += 6.0
  for row in standings.first_items(most_rows) { @add_village(row, first.burials, trials) }
  if standings.size > most_rows {
    @parts.push(
      text(name_x, @y + 9.0, :small, "and {(standings.size - most_rows).with_commas()} more")
    )
    @y += 24.0
  }

  @y += 14.0
}

fn Panel.add_ledger(edit self, plan: Plan, tally: Tally) {
  @heading("Where all the lava ended up")
  for (place, liters) in report.totals(plan, tally) {
    @parts.push(text(0.0, @y + 12.0, :plain, place.replace("'", "’")))
    @parts.push(text(width, @y + 12.0, :plain, report.percent(liters, tally.erupted), :end))
    @y += 26.0
  }
}

const explanation = [
  "Lava creeps forward in lobes, each budding from",
  "one before it, and favoring the steepest way",
  "down. Flows that start far apart slip into the same",
  "low ground, and a ridge holds them there until the",
  "lava has piled higher than its crest. Chance decides",
  "each flow’s path, but the land decides the odds.",
]

fn Panel.add_explanation(edit self) {
  @y += 20.0
  @heading("Why the same valleys?")
  for line in explanation {
    @parts.push(text(0.0, @y + 12.0, :plain, line))
    @y += 23.0
  }
}

// `meters_per_unit` is the map's scale on the page.
pub fn draw(
  plan: Plan,
  tally: Tally,
  standings: [Standing],
  contour_meters: Int,
  meters_per_unit: F64,
) -> Panel {
  var panel = Panel {}
  panel.add_colors()
  panel.add_symbols(plan, contour_meters)
  panel.add_scale(meters_per_unit)
  panel.add_ranking(standings, tally.trials)
  panel.add_ledger(plan, tally)
  panel.add_explanation()
  panel
}
