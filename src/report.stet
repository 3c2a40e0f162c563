// Ranks the villages, and puts a tally into words.
import unicode
import ./plan { Plan, Village }
import ./tally { Tally }

// A village's row in the table.
pub data Standing {
  rank: Int,  // Villages that were buried equally often share a rank.
  village: Village,
  burials: Int,
  harm: Harm?,  // This is none if the village was never buried.
}

pub data Harm {
  mean_meters: F64,  // The lava's depth, in the trials that buried the village.
  worst_vent: Text,  // The vent that buried it most often. Those that share a name count as one.
}

// The most often buried village comes first. Ties keep the plan's order.
pub fn standings(plan: Plan, tally: Tally) -> List<Standing> {
  require tally.villages.size == plan.villages.size
  claim result.size == plan.villages.size
  claim every i in 1..result.size { result[i - 1].burials >= result[i].burials }

  // Each village is there once, with the tally's count for it.
  claim is_permutation(
    result.map(row => (row.village, row.burials)),
    List.filled_by(plan.villages.size, i => (plan.villages[i], tally.villages[i].burials)),
  )

  // A rank is one more than the number of villages that were buried more often.
  claim every row in result {
    row.rank == 1 + tally.villages.count(other => other.burials > row.burials)
  }

  // So a village that was buried more often than another never looks as safe.
  claim every a in result {
    every b in result { (a.rank < b.rank) == (a.burials > b.burials) }
  }

  counts = tally.villages.map(exposure => exposure.burials)
  rows = List.filled_by(counts.size, index => Standing {
    rank: 1 + counts.count(count => count > counts[index]),
    village: plan.villages[index],
    burials: counts[index],
    harm: harm(plan, tally.villages[index]),
  })

  prove every i in 0..rows.size {
    every j in 0..rows.size { (rows[i].rank < rows[j].rank) == (counts[i] > counts[j]) }
  }

  prove identical(
    rows.map(row => (row.village, row.burials)),
    List.filled_by(plan.villages.size, i => (plan.villages[i], tally.villages[i].burials)),
  )

  rows.sorted_by(standing => -standing.burials)
}

fn harm(plan: Plan, exposure: tally.Exposure) -> Harm? {
  burials = exposure.burials
  if burials == 0 { return none }

  var by_name = Map<Text, Int>()
  for index, vent in plan.vents {
    by_name.get_or_insert(vent.name, 0) += exposure.burials_by_vent[index]
  }

  sources = by_name.entry_list()
  worst = sources.max_by(source => source.value) else panic("a plan has a vent")
  Harm { mean_meters: plan.meters_of(F64(exposure.liters) / F64(burials)), worst_vent: worst.key }
}

// Rounding never turns "rarely" into "never", or "nearly always" into "always".
pub fn percent(part: i128, whole: i128) -> Text {
  require 0 <= part <= whole, whole > 0

  tenths = (2000 * part + whole) / (2 * whole)
  if part == 0 { return "0%" }
  if part == whole { return "100%" }
  if tenths == 0 { return "<0.1%" }
  if tenths == 1000 { return ">99.9%" }
  "{tenths / 10}.{tenths % 10}%"
}

pub fn counted(count: Int, noun: Str) -> Text {
  "{count.with_commas()} {noun}{if count == 1 { "" } else { "s" }}"
}

// This is exact, so that the totals add up as they're printed.
fn cubic_meters(liters: i128) -> Text {
  "{"{liters / 1000}".with_commas()}.{Int(liters % 1000).zero_pad(3)} m³"
}

pub fn Standing.depth(self) -> Text {
  if @harm is some(harm) { "{harm.mean_meters.to_fixed(1)} m" } else { "-" }
}

fn village_table(plan: Plan, tally: Tally) -> Text {
  var rows: List<List<Text>> = [["Rank", "Village", "Buried", "Share", "Mean depth", "Mostly from"]]
  for standing in standings(plan, tally) {
    rows.push([
      "{standing.rank}",
      standing.village.name,
      standing.burials.with_commas(),
      percent(standing.burials, tally.trials),
      standing.depth(),
      standing.harm?.worst_vent else "-",
    ])
  }

  unicode.format_table(rows, [:right, :left, :right, :right, :right, :left])
}

// Where the lava ended up, and how many liters. The table and the wall both list these.
pub fn totals(plan: Plan, tally: Tally) -> List<(Text, i128)> {
  gone: (Text, i128) = ("Left the map's edge", tally.off_map)
  if not plan.has_sea() { return [("Hardened on the map", tally.on_land), gone] }
  [("Hardened on land", tally.on_land), ("Entered the sea", tally.in_sea), gone]
}

fn ledger(plan: Plan, tally: Tally) -> Text {
  var rows: List<List<Text>> = [
    ["Erupted in {counted(tally.trials, "trial")}", cubic_meters(tally.erupted)],
  ]
  for (place, liters) in totals(plan, tally) { rows.push([place, cubic_meters(liters)]) }
  unicode.format_table(rows, [:left, :right])
}

pub fn text(plan: Plan, tally: Tally) -> Text {
  if plan.villages.is_empty() { return ledger(plan, tally) }
  "{village_table(plan, tally)}\n{ledger(plan, tally)}"
}
