// The choreographer's sheet: a CSV file with a row for each dancer in each formation.
import csv
import ./show { Coordinate, Mark, Number, Show, max_dancers, max_formations }

pub type Metres = Decimal(3)
type Hundredths = Decimal(2)
type Tenths = Decimal(1)

// A sheet may be more precise than a code can be, so its cells are read to the nanometre.
type PreciseMetres = Decimal(9)

pub const nanometres_per_millimetre = 1_000_000

// The nanometres that were lost in rounding a coordinate to the nearest millimetre.
pub type Remainder = Int where -nanometres_per_millimetre / 2 <= it <= nanometres_per_millimetre / 2

pub data Row {
  formation: Number,
  dancer: Number,
  mark: Mark,
  x_remainder: Remainder = 0,
  y_remainder: Remainder = 0,
}

// `rows[f][d]` is the row for `routine.marks[f][d]`. `is_rounded` says whether any of the show's
// marks isn't exactly the one in its row.
pub data Sheet { routine: Show, rows: List<List<Row>>, is_rounded: Bool }

pub type Problem =
  | no_column(Text)
  | second_column(Text)
  | wrong_cell_count(line: Int)
  | bad_number(line: Int, column: Text)
  | bad_coordinate(line: Int, column: Text)
  | second_mark(line: Int, formation: Number, dancer: Number)
  | no_mark(formation: Number, dancer: Number)
  | empty
  | too_large

Problem is Shown {
  fn text(self) -> Text {
    reach = metres(show.max_coordinate)
    match self {
      :no_column(name) => "the sheet has no column named {name}"
      :second_column(name) => "the sheet has two columns named {name}"
      :wrong_cell_count(line) =>
        "line {line}: the row has a different number of cells than the header"
      :bad_number(line, column) =>
        "line {line}: {column} must be a whole number from 0 to {show.max_number}"
      :bad_coordinate(line, column) =>
        "line {line}: {column} must be from -{reach} to {reach} metres"
      :second_mark(line, formation, dancer) =>
        "line {line}: dancer {dancer} already has a mark in formation {formation}"
      :no_mark(formation, dancer) => "dancer {dancer} has no mark in formation {formation}"
      :empty => "the sheet has no marks"
      :too_large => "a code holds at most {max_dancers} dancers and {max_formations} formations"
    }
  }
}

pub fn parse(text: Str) -> Sheet {
  claim never panics
  claim terminates
  claim if succeeds { is_show_of(result.routine, read_rows(text).0) }
  claim if succeeds { is_arrangement_of(result, read_rows(text).0) }
  claim if succeeds { result.is_rounded == has_remainders(read_rows(text).0) }

  // No sheet whose rows can be read is refused without a reason.
  claim if read_rows(text) returns read { succeeds == is_complete(read.0) }

  (rows, lines) = read_rows(text)
  arrange(rows, lines)
}

// Returns the rows in the sheet's order, and the line that each is on.
pub fn read_rows(text: Str) -> (List<Row>, List<Int>) {
  claim never panics
  claim terminates
  claim if succeeds { result.0.size == result.1.size }

  var reader = csv.reader(text, ',')
  header: List<Text> = if advance(edit reader) {
    reader.row.map(name => name.trim().lower_ascii())
  } else {
    []
  }

  for name in ["formation", "dancer", "x", "y"] {
    if not header.has(name) { fail Problem.no_column(name) }
    if header.count(other => other == name) > 1 { fail Problem.second_column(name) }
  }

  var rows = List<Row>(), lines = List<Int>()
  while advance(edit reader) {
    // A decimal comma, or a missing cell, would shift the rest into the wrong columns.
    if reader.row.size != header.size { fail Problem.wrong_cell_count(reader.line) }
    lines.push(reader.line)
    formation = read_number(reader, header, "formation")
    dancer = read_number(reader, header, "dancer")
    (x, x_remainder) = read_coordinate(reader, header, "x")
    (y, y_remainder) = read_coordinate(reader, header, "y")
    rows.push(Row { formation, dancer, mark: Mark { x, y }, x_remainder, y_remainder })
  }

  (rows, lines)
}

// Moves to the next row that isn't empty. A spreadsheet saves an empty row as a line of commas.
fn advance(edit reader: csv.Reader) -> Bool {
  while reader.next() {
    if not reader.row.all(cell => cell.is_blank()) { return true }
  }

  false
}

fn read_cell(reader: csv.Reader, header: [Text], column: Str) -> Str {
  reader.row[header.find(column) else panic("the header has every column")].trim()
}

fn read_number(reader: csv.Reader, header: [Text], column: Str) -> Number {
  if read_cell(reader, header, column).to_int() is some(value)
      and Number.of(value) is some(number) {
    return number
  }

  fail Problem.bad_number(reader.line, column)
}

fn read_coordinate(reader: csv.Reader, header: [Text], column: Str) -> (Coordinate, Remainder) {
  parse_coordinate(read_cell(reader, header, column))
    else fail Problem.bad_coordinate(reader.line, column)
}

fn parse_coordinate(cell: Str) -> (Coordinate, Remainder)? {
  nanometres = (try PreciseMetres.from_float(try cell.to_float(), :half_even)).units
  nearest = try Coordinate.of(try nanometres.mul_div(1, nanometres_per_millimetre, :half_even))
  (nearest, nanometres - nearest * nanometres_per_millimetre)
}

fn arrange(rows: [Row], lines: [Int]) -> Sheet {
  require lines.size == rows.size
  claim if succeeds {
    is_show_of(result.routine, rows) and is_arrangement_of(result, rows)
  }

  claim if succeeds { result.is_rounded == has_remainders(rows) }
  claim succeeds == is_complete(rows)

  by_numbers = index_rows(rows, lines)
  if rows.is_empty() { fail Problem.empty }
  formations = show.in_order(rows.map(row => row.formation))
  dancers = show.in_order(rows.map(row => row.dancer))
  if dancers.size > max_dancers or formations.size > max_formations { fail Problem.too_large }

  arranged = look_up(by_numbers, formations, dancers)
  marks = arranged.map(formation => formation.map(row => row.mark))
  prove every row in rows {
    any f in 0..formations.size {
      any d in 0..dancers.size {
        formations[f] == row.formation and dancers[d] == row.dancer and marks[f][d] == row.mark
      }
    }
  }

  Sheet {
    routine: Show { dancers, formations, marks },
    rows: arranged,
    is_rounded: rows.any(row => row.x_remainder != 0 or row.y_remainder != 0),
  }
}

fn look_up(
  by_numbers: Map<(Number, Number), Row>,
  formations: [Number],
  dancers: [Number],
) -> List<List<Row>> {
  claim succeeds == every formation in formations {
    every dancer in dancers { by_numbers.has((formation, dancer)) }
  }

  claim if succeeds {
    result.size == formations.size and every f, rows in result {
      rows.size == dancers.size
        and every d, row in rows { by_numbers.get((formations[f], dancers[d])) == row }
    }
  }

  formations.map(formation => dancers.map(dancer => {
    by_numbers.get((formation, dancer)) else fail Problem.no_mark(formation, dancer)
  }))
}

// The keys are a formation's number and a dancer's.
fn index_rows(rows: [Row], lines: [Int]) -> Map<(Number, Number), Row> {
  require lines.size == rows.size
  claim succeeds == has_no_repeats(rows)
  claim if succeeds {
    every row in rows { result.get((row.formation, row.dancer)) == row }
  }

  claim if succeeds {
    every formation: Number {
      every dancer: Number {
        result.has((formation, dancer)) == has_mark(rows, formation, dancer)
      }
    }
  }

  var indexed = Map<(Number, Number), Row>()
  for at, row in rows {
    // The map has each row so far, and nothing else.
    invariant every i in 0..at { indexed.get((rows[i].formation, rows[i].dancer)) == rows[i] }

    invariant every key, _ in indexed {
      any i in 0..at { rows[i].formation == key.0 and rows[i].dancer == key.1 }
    }

    key = (row.formation, row.dancer)
    if indexed.has(key) {
      fail Problem.second_mark(lines[at], row.formation, row.dancer)
    }

    indexed[key] = row
  }

  indexed
}

// A valid sheet has one row for each dancer in each formation, and isn't too large.
pub spec fn is_complete(rows: [Row]) -> Bool {
  rows.size > 0
    and has_no_repeats(rows)
    and every a in rows {
      every b in rows { has_mark(rows, a.formation, b.dancer) }
    }
    and Set.of(rows.map(row => row.dancer)).size <= max_dancers
    and Set.of(rows.map(row => row.formation)).size <= max_formations
}

pub spec fn has_remainders(rows: [Row]) -> Bool {
  any row in rows { row.x_remainder != 0 or row.y_remainder != 0 }
}

pub spec fn has_mark(rows: [Row], formation: Int, dancer: Int) -> Bool {
  any row in rows { row.formation == formation and row.dancer == dancer }
}

pub spec fn has_no_repeats(rows: [Row]) -> Bool {
  every a in 0..rows.size {
    every b in 0..a {
      rows[a].formation != rows[b].formation or rows[a].dancer != rows[b].dancer
    }
  }
}

// The show has these rows and no others.
pub spec fn is_show_of(routine: Show, rows: [Row]) -> Bool {
  show.is_valid(routine)
    and every row in rows { has_row(routine, row) }
    and every formation in routine.formations {
      every dancer in routine.dancers { has_mark(rows, formation, dancer) }
    }
}

// The sheet has each of these rows in its place, and no others.
pub spec fn is_arrangement_of(written: Sheet, rows: [Row]) -> Bool {
  is_arranged(written) and every f in 0..written.rows.size {
    every d in 0..written.rows[f].size { rows.has(written.rows[f][d]) }
  }
}

pub spec fn is_arranged(written: Sheet) -> Bool {
  show.is_valid(written.routine)
    and written.rows.size == written.routine.formations.size
    and every f, rows in written.rows {
      rows.size == written.routine.dancers.size and every d, row in rows {
        row.formation == written.routine.formations[f] and row.dancer == written.routine.dancers[d]
      }
    }
}

pub spec fn has_row(routine: Show, row: Row) -> Bool {
  require show.is_rectangular(routine)

  any f in 0..routine.formations.size {
    any d in 0..routine.dancers.size {
      routine.formations[f] == row.formation
        and routine.dancers[d] == row.dancer
        and routine.marks[f][d] == row.mark
    }
  }
}

// Returns a sheet of everyone's marks, or of one dancer's.
pub fn format(routine: Show, only: Number? = none) -> Text {
  proved require show.is_rectangular(routine)
  claim never panics
  claim result == listing(rows_of(routine), only)

  var text = "formation,dancer,x,y\n"
  for f, formation in routine.formations {
    invariant text == listing(rows_before(routine, f, 0), only)

    for d, dancer in routine.dancers {
      invariant text == listing(rows_before(routine, f, d), only)

      if only is some(wanted) and dancer != wanted { continue }
      mark = routine.marks[f][d]
      text.add("{formation},{dancer},{metres(mark.x)},{metres(mark.y)}\n")
    }
  }

  text
}

pub fn metres(millimetres: Int) -> Text {
  claim result == in_metres(millimetres)

  if millimetres % 1000 == 0 { return "{millimetres / 1000}" }
  if millimetres % 100 == 0 { return Tenths.units(millimetres / 100).text() }
  if millimetres % 10 == 0 { return Hundredths.units(millimetres / 10).text() }
  Metres.units(millimetres).text()
}

// A header, and then a line for each of the rows, or for each that has the wanted dancer's number.
pub spec fn listing(rows: [Row], only: Number?) -> [u8] {
  "formation,dancer,x,y\n".bytes
    + rows.filter(row => only is none or only == row.dancer).flat_map(row => line_for(row))
}

spec fn line_for(row: Row) -> [u8] {
  "{row.formation},{row.dancer},".bytes
    + in_metres(row.mark.x)
    + ",".bytes
    + in_metres(row.mark.y)
    + "\n".bytes
}

// The exact length, with as few decimal places as that takes.
pub spec fn in_metres(millimetres: Int) -> [u8] {
  if millimetres % 1000 == 0 { return fixed_point_text(millimetres / 1000, 0) }
  if millimetres % 100 == 0 { return fixed_point_text(millimetres / 100, 1) }
  if millimetres % 10 == 0 { return fixed_point_text(millimetres / 10, 2) }
  fixed_point_text(millimetres, 3)
}

pub spec fn rows_of(routine: Show) -> [Row] {
  require show.is_rectangular(routine)

  rows_before(routine, routine.formations.size, 0)
}

// All the rows of the first `f` formations, and the first `d` of the next.
pub spec fn rows_before(routine: Show, f: Int, d: Int) -> [Row] {
  require show.is_rectangular(routine),
    0 <= f <= routine.formations.size,
    0 <= d <= routine.dancers.size
  require d == 0 or f < routine.formations.size
  decreases (f, d)

  if d > 0 {
    return rows_before(routine, f, d - 1) + [row_at(routine, f, d - 1)]
  }

  if f > 0 { rows_before(routine, f - 1, routine.dancers.size) } else { [] }
}

pub spec fn row_at(routine: Show, f: Int, d: Int) -> Row {
  require show.is_rectangular(routine),
    0 <= f < routine.formations.size,
    0 <= d < routine.dancers.size

  Row { formation: routine.formations[f], dancer: routine.dancers[d], mark: routine.marks[f][d] }
}
