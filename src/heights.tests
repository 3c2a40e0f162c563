test "rows may have spaces, tabs or commas, and come from a spreadsheet" {
  grid = parse(each("1 2.5 -3\n4\t5  6\n", "\u{feff}1,2.5,-3\r\n\r\n4, 5, 6e0"))
  expect grid.columns == 3 and grid.rows == 2
  expect grid.cells == [1.0, 2.5, -3.0, 4.0, 5.0, 6.0]
}

test "a damaged file is refused, with the place" {
  expect parse(" \n") fails :empty
  expect parse("1 2\n\n3") fails :uneven_row(3, 1, 2)
  expect parse("1 2\n3 {each("x", "nan", "inf", "100001", "-1e9")}") fails :bad_height(2, 2)
  expect parse("1,,2") fails :bad_height(1, 2)
}

test "what is written reads back" (first: Height, rest: List<Height>) {
  row = [first] + rest
  grid = Grid.of(row.size, 2, row + row.reversed())
  expect parse(format(grid)) == grid
}

// Land on Earth and on Mars lies between these, and so does all the sea floor but its trenches.
type Land = Int where -9000 <= it <= 25_000
type Beyond = Int where 1 <= it <= 100_000

test "any land's height is read, and a number beyond that is refused wherever it stands" (
  before: List<Land>,
  land: Land,
  beyond: Beyond,
) {
  start = before.map(meters => "{meters} ").join("")
  for meters in [-9000, land, 25_000] {
    expect parse("{start}{meters}").cells.last() == F64(meters)
  }

  usual_marks = ["-9999", "-9999.0", "-9999.99", "-32767", "-32768", "-99999", "32767", "65535"]
  for mark in usual_marks.map(mark => Text(mark)) + ["{-9000 - beyond}", "{25_000 + beyond}"] {
    expect parse("{start}{mark} {land}") fails :bad_height(1, position)
      and position == before.size + 1
  }
}
