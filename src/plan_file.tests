import ./coordinates { Axis }
import ./grid { Spot }
import ./place { BadPlace }
import ./plan { Eruption }

const sample = `
  {
    "cell_meters": 30,
    "vents": [{"name": "Summit", "x": 3, "y": 0}],
    "eruptions": [{"cubic_meters": 2.5e6, "weight": 3}],
    "villages": [{"name": "Ash", "x": 1, "y": 2}]
  }
  `

fn read(text: Str) -> Plan { parse(text, Extent { columns: 4, rows: 3 }) }

// The same ground, from 1000 to 1120 east and from 500 to 590 north.
fn read_on_survey(text: Str) -> Plan {
  placement = Placement {
    east: Axis { start: 1000.0, is_center: false, cells: 4, cell_meters: 30.0 },
    north: Axis { start: 515.0, is_center: true, cells: 3, cell_meters: 30.0 },
  }

  parse(text, Extent { columns: 4, rows: 3, placement })
}

fn with_radius(value: Str) -> Text {
  sample.replace(`"y": 2`, `"y": 2, "radius_meters": ` + value)
}

fn with_sea(value: Str) -> Text { sample.replace("30,", `30, "sea_meters": ` + value + ",") }

fn with_far_end(value: Str) -> Text { sample.replace(`"y": 0`, `"y": 0, "to": ` + value) }

test "a plan is read, and written back" {
  plan = read(sample)
  expect plan.vents == [Vent { name: "Summit", spot: Spot { x: 3, y: 0 }, weight: 1.0 }]
  expect plan.eruptions[0].liters() == 2_500_000_000
  expect plan.liters_in(plan.lobe_meters) == 1_800_000
  expect plan.meters_of(450_000.0) == 0.5
  expect read(format(plan)) == plan
}

test "a village's radius is from 0 to 10 km, and is 0 if it's left out" {
  expect read(sample).villages[0].radius_meters == 0.0
  good = each(0.0, 0.01, 10_000.0)
  expect read(with_radius("{good}")).villages[0].radius_meters == good
  expect read(
    with_radius(each("-0.001", "10000.001", "1e999", `"NaN"`, `"300"`, "null", "true"))
  ) fails json.Error { .. }
}

test "the sea's level has a height's range, and there's no sea if it's left out" {
  expect not read(sample).has_sea() and not format(read(sample)).contains("sea_meters")
  for good in [-9000.0, 0.0, 25_000.0] { expect read(with_sea("{good}")).sea_meters == good }
  for bad in ["-9000.1", "25000.1", `"NaN"`, "null"] {
    expect read(with_sea(bad)) fails json.Error { path: "sea_meters", .. }
  }
}

test "every field of a plan is kept" {
  plan = Plan {
    ..read(sample),
    title: "Etna",
    sea_meters: -3.0,
    lobe_meters: 5.0,
    tongue_meters: 70.0,
    vents: [
      Vent {
        name: "Maw",
        spot: Spot { x: 1, y: 2 },
        to: Spot { x: 3, y: 1 },
        weight: 4.0,
        spread_meters: 60.0,
      },
    ],
    villages: [Village { name: "Ash", spot: Spot { x: 2, y: 0 }, radius_meters: 80.0 }],
  }

  expect read(format(plan)) == plan
}

test "only a survey grid's plan may leave out the cells' size, and it can't give another" {
  without = sample.replace(`"cell_meters": 30,`, "")
  expect read_on_survey(each(without, sample)) == read(sample)
  expect read(without) fails BadCellSize.absent
  expect read_on_survey(sample.replace("30", "30.001")) fails BadCellSize.differs(_, _)
}

test "a vent or a village has to be on the map" {
  expect read(sample.replace(`"x": 3`, `"x": 4`)) fails BadPlace {
    name: "Summit",
    fault: :off_the_map(_, _),
  }

  expect read(sample.replace(`"y": 2`, `"y": -1`)) fails BadPlace {
    name: "Ash",
    fault: :off_the_map(_, _),
  }
}

test "a place gives just one whole pair, and map coordinates only on a survey grid" {
  (name, by_cell, on_map) = each(
    ("Summit", `, "x": 3, "y": 0`, `, "east": 1090, "north": 589.5`),
    ("Ash", `, "x": 1, "y": 2`, `, "east": 1059, "north": 500`),
  )
  fields = (by_cell + on_map).split(',').list()[1..]
  chosen = each(0..16)
  given = List.filled_by(4, i => if (chosen >> i) % 2 == 1 { ",{fields[i]}" } else { "" }).join("")
  text = sample.replace(by_cell, given)
  if given == by_cell or given == on_map {
    expect read_on_survey(text) == read(sample)
  } else {
    expect read_on_survey(text) fails BadPlace { name: named, fault: :not_one_pair }
      and named == name
  }

  if given == on_map {
    expect read(text) fails BadPlace { name: named, fault: :no_survey } and named == name
  }
}

test "a far end may be in either form, whichever its vent is in" {
  end = each(`{"x": 1, "y": 2}`, `{"east": 1030, "north": 500}`)
  start = each(`"x": 3, "y": 0`, `"east": 1090, "north": 589.5`)
  expect read_on_survey(with_far_end(end).replace(`"x": 3, "y": 0`, start)).vents
    == [Vent { name: "Summit", spot: Spot { x: 3, y: 0 }, to: Spot { x: 1, y: 2 } }]
}

test "a far end is refused as a vent's own cell would be, by the vent's name" {
  name = "Summit (far end)"
  for end in [`{"x": 4, "y": 0}`, `{"x": 0, "y": -1}`] {
    expect read(with_far_end(end)) fails BadPlace { name: named, fault: :off_the_map(_, _) }
      and named == name
  }

  for end in [
    `{}`,
    `{"x": 1}`,
    `{"x": 1, "north": 500}`,
    `{"x": 1, "y": 2, "east": 1030, "north": 500}`,
  ] {
    expect read_on_survey(with_far_end(end)) fails BadPlace { name: named, fault: :not_one_pair }
      and named == name
  }

  border = with_far_end(`{"east": 1120, "north": 500}`)
  expect read(border) fails BadPlace { name: named, fault: :no_survey } and named == name
  expect read_on_survey(border) fails BadPlace { name: other, fault: :off_the_survey(_, _, _) }
    and other == name
  for end in [
    "null",
    "[1, 2]",
    `{"x": 1.5, "y": 2}`,
    `{"x": 1, "y": 2, "east": null}`,
    `{"x": 1, "y": 2, "weight": 1}`,
  ] {
    expect read(with_far_end(end)) fails json.Error { .. }
  }
}

test "a vent is a fissure only if its far end is another cell" {
  expect read(sample).vents[0].fissure() is none and not format(read(sample)).contains(`"to"`)
  expect read_on_survey(with_far_end(`{"east": 1119, "north": 560}`)).vents[0].fissure() is none
  expect read(with_far_end(`{"x": 3, "y": 1}`)).vents[0].fissure() is not none
}

test "a coordinate is a number" {
  east = each(`"NaN"`, `"Infinity"`, `"1000"`, "1e999", "null")
  expect read_on_survey(
    sample.replace(`"x": 3, "y": 0`, `"north": 500, "east": ` + east)
  ) fails json.Error { .. }
}

test "a value that makes no sense is refused, and so is a misspelled name" {
  (good, bad) = each(
    ("30", "0"),
    ("30", `"NaN"`),
    ("2.5e6", "1e30"),
    (`"weight": 3`, `"weight": 0`),
    (`"weight"`, `"wieght"`),
    ("Ash", " "),
    (`{"name": "Summit", "x": 3, "y": 0}`, ""),
    (`{"cubic_meters": 2.5e6, "weight": 3}`, ""),
  )
  expect read(sample.replace(good, bad)) fails json.Error { .. }
}

test "of two mistakes in one vent or village, the first is reported" {
  expect read(sample.replace(`"x": 3`, `"x": 1.5, "weight": 0`)) fails json.Error { path, .. }
    and path == "vents[0].x"
  expect read(sample.replace(`"x": 1`, `"x": 1.5, "size": 0`)) fails json.Error { path: other, .. }
    and other == "villages[0].x"
}

test "the smallest lobe holds a liter, and the largest volumes fit" {
  expect Plan { ..read(sample), cell_meters: 0.1 }.liters_in(0.1) == 1
  expect Plan { ..read(sample), cell_meters: 10_000.0 }.liters_in(100_000.0) == 10.pow(16)
  expect Eruption { cubic_meters: 1e13 }.liters() == 10.pow(16)
}
