test "rows may have spaces, tabs or commas, and come from a spreadsheet" {
  grid = parse(each("1 2.5 -3\n4\t5  6\n", "\u{feff}1,2.5,-3\r\n\r\n4, 5, 6e0"))
  expect grid.columns == 3 and grid.rows == 2
  expect grid.cells == [1.0, 2.5, -3.0, 4.0, 5.0, 6.0]
}

test "a damaged file is refused, with the place" {
  expect parse(" \n") fails :empty
  expect parse("1 2\n\n3") fails :uneven_row(3, 1, 2)
  expect parse("1 2\n3 {each("x", "nan", "inf", "100001", "-1e9")}") fails :bad_height(2, 2)
  expect parse("1,,2") fails :bad_height(1, 2)
}

test "what is written reads back" (first: Height, rest: List<Height>) {
  row = [first] + rest
  grid = Grid.of(row.size, 2, row + row.reversed())
  expect parse(format(grid)) == grid
}
