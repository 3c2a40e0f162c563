// A survey grid in ESRI's ASCII format: some keys, each on its own line, and then the heights.
import ./coordinates { Axis, Coordinate, Placement }
import ./grid { Grid }
import ./heights { Height }
import ./units { Meters }

// A height is none if it's missing.
pub data SurveyGrid { heights: Grid<Height?>, placement: Placement }

pub table Key  | spelling: Str  | expected: LogLine {
  ncols        | "ncols"        | "a whole number, from 1 up"
  nrows        | "nrows"        | "a whole number, from 1 up"
  xllcorner    | "xllcorner"    | "a number"
  xllcenter    | "xllcenter"    | "a number"
  yllcorner    | "yllcorner"    | "a number"
  yllcenter    | "yllcenter"    | "a number"
  cellsize     | "cellsize"     | "meters, from 0.1 to 10000"
  nodata_value | "NODATA_value" | "a number"
}

pub type Error =
  | unknown_key(line: Int, word: Text)
  | repeated_key(line: Int, key: Key)
  | absent_key(Key)
  | no_start(corner: Key, center: Key)
  | two_starts(corner: Key, center: Key)
  | bad_setting(Key)
  | tiny_cells
  | bad_height(line: Int, position: Int, word: Text)
  | wrong_count(found: Int, columns: Int, rows: Int)

pub Error is Shown {
  fn text(self) -> LogLine {
    match self {
      :unknown_key(line, word) => "line {line}: {word} isn't a key of a survey grid"
      :repeated_key(line, key) => "line {line}: {key.spelling} is repeated"
      :absent_key(key) => "the grid needs {key.spelling}"
      :no_start(corner, center) => "the grid needs {corner.spelling} or {center.spelling}"
      :two_starts(corner, center) => "give {corner.spelling} or {center.spelling}, but not both"
      :bad_setting(key) => "expected {key.spelling} to be {key.expected}"
      :tiny_cells =>
        "cellsize has to be meters, from 0.1 to 10000. A grid in degrees needs reprojecting"
      :bad_height(line, position, word) => "line {line}, value {position}: expected meters, from -9000 to 25000, or the NODATA_value, but found {word}"
      :wrong_count(found, columns, rows) => "expected {i128(columns) * rows} values, for ncols {columns} and nrows {rows}, but found {found}"
    }
  }
}

pub fn is_survey_grid(text: Str) -> Bool {
  text.trim_prefix("\u{feff}").words().first() is some(word) and word.equals_no_case_ascii("ncols")
}

// What follows each key on its line.
type Header { settings: Map<Key, Text> }

fn Header.add(edit self, line: Int, row: Str) {
  word = row.words().first() else return
  key = Key.from_name(word.lower_ascii()) else fail Error.unknown_key(line, word.first_bytes(60))
  if @settings.has(key) { fail Error.repeated_key(line, key) }
  @settings[key] = row.trim().trim_prefix(word).trim()
}

fn Header.count(self, key: Key) -> Int {
  setting = @settings.get(key) else fail Error.absent_key(key)
  if setting.to_int() is some(count) and count >= 1 { return count }
  fail Error.bad_setting(key)
}

fn Header.number(self, key: Key) -> F64 {
  setting = @settings.get(key) else fail Error.absent_key(key)
  read_number(setting) else fail Error.bad_setting(key)
}

fn Header.cell_meters(self) -> Meters {
  size = @number(:cellsize)
  Meters.of(size) else fail if size < 1.0 { Error.tiny_cells } else { Error.bad_setting(:cellsize) }
}

fn Header.axis(self, count: Key, corner: Key, center: Key) -> Axis {
  key = match (@settings.has(corner), @settings.has(center)) {
    (true, false) => corner
    (false, true) => center
    (false, false) => fail Error.no_start(corner, center)
    (true, true) => fail Error.two_starts(corner, center)
  }

  start = Coordinate.of(@number(key)) else fail Error.bad_setting(key)
  Axis { start, is_center: key == center, cells: @count(count), cell_meters: @cell_meters() }
}

// Some programs mark gaps with the lowest F64, and round it to a number that's too large for one.
fn read_number(word: Str) -> F64? {
  word.parse_float() catch e {
    if e is not :too_large { return none }
    if word.starts_with("-") { -F64.infinity() } else { F64.infinity() }
  }
}

fn starts_with_number(row: Str) -> Bool { row.trim().get(0) is some('0'..='9' | '-' | '+' | '.') }

pub fn parse(text: Str) -> SurveyGrid {
  lines = text.lines()
  header_size = lines.find_where(row => starts_with_number(row)) else lines.size
  var header = Header { settings: Map() }
  for index, row in lines[..header_size] { header.add(index + 1, row) }
  east = header.axis(:ncols, :xllcorner, :xllcenter)
  north = header.axis(:nrows, :yllcorner, :yllcenter)
  gap: F64? = if header.settings.has(:nodata_value) { header.number(:nodata_value) } else { none }

  var cells = List<Height?>()
  for index in header_size..lines.size {
    for position, word in lines[index].words().list() {
      value = read_number(word)
      if value is not none and value == gap {
        cells.push(none)
      } else if value is some(meters) and Height.of(meters) is some(height) {
        cells.push(height)
      } else {
        fail Error.bad_height(index + 1, position + 1, word.first_bytes(60))
      }
    }
  }

  if east.cells.checked_mul(north.cells) != cells.size {
    fail Error.wrong_count(cells.size, east.cells, north.cells)
  }

  SurveyGrid {
    heights: Grid.of(east.cells, north.cells, cells),
    placement: Placement { east, north },
  }
}
