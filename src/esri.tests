import random

const keys = [
  "ncols 3", "nrows 2", "xllcorner 500.5", "yllcenter -20", "cellsize 10", "NODATA_value -9999",
]

fn sample() -> Text { "{keys.join("\n")}\n1 2.5 -9999\n-4 5 6\n" }

fn complaint(text: Str) -> Text {
  _ = parse(text) catch e { return "{e}" }
  panic("it was read")
}

test "a survey grid is known by its first word" {
  expect is_survey_grid(each("ncols 3", "\u{feff}NCols\t3", "\r\n  NCOLS"))
  expect not is_survey_grid(each("", "1 2 3", "ncolsx 3", "nrows 2\nncols 3"))
}

test "the keys come in any order and case, and the values break anywhere" (seed: Int) {
  var rng = random.new(seed), rest = copy keys[1..], text = "\u{feff}"
  rng.shuffle(edit rest)
  for key in [keys[0]] + rest {
    text.add(if rng.chance(0.5) { key.upper_ascii() } else { key.replace(" ", " \t ") })
    text.add(["\n", " \r\n", "\n\n  "][rng.below(3)])
  }

  for value in ["+1", "2.5", "-9999.0", "-4", "5", "6e0"] {
    text.add(value + [" ", "\t", "\r\n", "\n\n "][rng.below(4)])
  }

  expect parse(text) == SurveyGrid {
    heights: Grid<Height?>.of(3, 2, [1.0, 2.5, none, -4.0, 5.0, 6.0]),
    placement: Placement {
      east: Axis { start: 500.5, is_center: false, cells: 3, cell_meters: 10.0 },
      north: Axis { start: -20.0, is_center: true, cells: 2, cell_meters: 10.0 },
    },
  }
}

test "any number can mark a missing height" {
  mark = each("0", "32767", "-3.4028235e+38", "-1.79769313486232e+308")
  expect parse(sample().replace("-9999", mark)) == parse(sample())
}

test "every other value has to be a height" {
  bad = each("-9000.1", "25001", "1e999", "nan", "5,", "cellsize")
  expect parse(sample().replace(" 5 ", " {bad} ")) fails :bad_height(8, 2, word) and word == bad
  expect parse(sample().replace("NODATA_value -9999\n", "")) fails :bad_height(6, 3, _)
}

test "there have to be just as many values as cells" {
  expect complaint(sample() + "7") == "expected 6 values, for ncols 3 and nrows 2, but found 7"
  expect parse(sample().replace(" 6", "")) fails :wrong_count(5, 3, 2)
  expect parse(keys.join("\n")) fails :wrong_count(0, 3, 2)
  expect complaint(sample().replace("ncols 3", "ncols {Int.max_value()}")).ends_with("found 6")
}

test "a key that's absent, repeated or without one good value is named" {
  key = keys[each(0..6)]
  name = key.cut(' ').0
  if name != "NODATA_value" { expect complaint(sample().replace(key, "")).contains(name) }
  for wrong in ["{key}\n{key.upper_ascii()}", "{name}", "{name} nan", "{key} 1"] {
    expect complaint(sample().replace(key, wrong)).contains(name)
  }
}

test "an unknown key is named, and so are a corner and a center for one axis" {
  expect complaint(sample().replace("cellsize", "dx")) == "line 5: dx isn't a key of a survey grid"
  expect complaint(sample().replace("nrows", "XllCenter 1\nnrows"))
    == "give xllcorner or xllcenter, but not both"
}

test "a grid has cells, and they're from 0.1 m to 10 km wide" {
  expect parse(sample().replace("nrows 2", "nrows {each("0", "-2", "2.5")}")) fails :bad_setting(
    :nrows
  )
  for size in [0.1, 10_000.0] {
    expect parse(sample().replace("size 10", "size {size}")).placement.cell_meters() == size
  }

  expect parse(sample().replace("size 10", "size {each("0.0999", "0", "-5")}")) fails :tiny_cells
  expect parse(sample().replace("size 10", "size 10000.1")) fails :bad_setting(:cellsize)
}
