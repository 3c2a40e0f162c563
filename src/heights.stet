// The file of ground heights: a line for each row, from the north, with a number for each cell.
import ./grid { Grid }

// Meters above sea level. The range holds any land on Earth or Mars, but not the numbers that
// usually mark a missing height, such as -9999 and 32767.
pub type Height = F64 where lowest_height <= it <= 25_000.0

pub const lowest_height = -9000.0

pub type Error =
  | empty
  | bad_height(line: Int, position: Int)
  | uneven_row(line: Int, found: Int, expected: Int)

pub Error is Shown {
  fn text(self) -> LogLine {
    match self {
      :empty => "there are no heights"
      :bad_height(line, position) => "line {line}, value {position}: expected meters, from -9000 to 25000. Fill in any height that's missing"
      :uneven_row(line, found, expected) =>
        "line {line}: expected {expected} heights as in the first row, but found {found}"
    }
  }
}

// A row with commas is split at each one, so that a spreadsheet's empty cell is noticed.
fn split_row(row: Str) -> List<Str> {
  if row.has(',') { row.split(',').map(word => word.trim()) } else { row.words().list() }
}

pub fn parse(text: Str) -> Grid<Height> {
  var cells = List<Height>(), columns = 0, rows = 0
  for index, row in text.trim_prefix("\u{feff}").lines() {
    if row.is_blank() { continue }
    line = index + 1
    words = split_row(row)
    for position, word in words {
      meters = word.to_float() else fail Error.bad_height(line, position + 1)
      cells.push(Height.of(meters) else fail Error.bad_height(line, position + 1))
    }

    if rows == 0 { columns = words.size }
    if words.size != columns { fail Error.uneven_row(line, words.size, columns) }
    rows += 1
  }

  if rows == 0 { fail Error.empty }
  Grid.of(columns, rows, cells)
}

pub fn format(heights: Grid<Height>) -> Text {
  var text = ""
  for row in heights.cells.chunks(heights.columns) {
    text.add(row.map(height => "{height}").join(" "))
    text.push('\n')
  }

  text
}
