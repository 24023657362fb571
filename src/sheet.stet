// The choreographer's sheet: a CSV file with a row for each dancer in each formation.
import csv
import ./show { Coordinate, Mark, Number, Show, max_dancers, max_formations }

pub type Metres = Decimal(3)

pub type Problem =
  | no_column(Text)
  | second_column(Text)
  | wrong_cell_count(line: Int)
  | bad_number(line: Int, column: Text)
  | bad_coordinate(line: Int, column: Text)
  | second_mark(line: Int, formation: Number, dancer: Number)
  | no_mark(formation: Number, dancer: Number)
  | empty
  | too_large

Problem is Shown {
  fn text(self) -> Text {
    reach = metres(show.max_coordinate)
    match self {
      :no_column(name) => "the sheet has no column named {name}"
      :second_column(name) => "the sheet has two columns named {name}"
      :wrong_cell_count(line) =>
        "line {line}: the row has a different number of cells than the header"
      :bad_number(line, column) =>
        "line {line}: {column} must be a whole number from 0 to {show.max_number}"
      :bad_coordinate(line, column) =>
        "line {line}: {column} must be from -{reach} to {reach} metres"
      :second_mark(line, formation, dancer) =>
        "line {line}: dancer {dancer} already has a mark in formation {formation}"
      :no_mark(formation, dancer) => "dancer {dancer} has no mark in formation {formation}"
      :empty => "the sheet has no marks"
      :too_large => "a code holds at most {max_dancers} dancers and {max_formations} formations"
    }
  }
}

pub fn parse(text: Str) -> Show {
  var reader = csv.reader(text, ',')
  header: List<Text> = if advance(edit reader) {
    reader.row.map(name => name.trim().lower_ascii())
  } else {
    []
  }

  for name in ["formation", "dancer", "x", "y"] {
    if not header.has(name) { fail Problem.no_column(name) }
    if header.count(other => other == name) > 1 { fail Problem.second_column(name) }
  }

  var marks = Map<(Number, Number), Mark>()
  while advance(edit reader) {
    // A decimal comma, or a missing cell, would shift the rest into the wrong columns.
    if reader.row.size != header.size { fail Problem.wrong_cell_count(reader.line) }
    (formation, dancer) =
      (read_number(reader, header, "formation"), read_number(reader, header, "dancer"))
    if marks.has((formation, dancer)) { fail Problem.second_mark(reader.line, formation, dancer) }
    marks[(formation, dancer)] = Mark {
      x: read_coordinate(reader, header, "x"),
      y: read_coordinate(reader, header, "y"),
    }
  }

  arrange(marks)
}

// Moves to the next row that isn't empty. A spreadsheet saves an empty row as a line of commas.
fn advance(edit reader: csv.Reader) -> Bool {
  while reader.next() {
    if not reader.row.all(cell => cell.is_blank()) { return true }
  }

  false
}

fn read_cell(reader: csv.Reader, header: [Text], column: Str) -> Str {
  reader.row[header.find(column) else panic("the header has every column")].trim()
}

fn read_number(reader: csv.Reader, header: [Text], column: Str) -> Number {
  if read_cell(reader, header, column).to_int() is some(value)
      and Number.of(value) is some(number) {
    return number
  }

  fail Problem.bad_number(reader.line, column)
}

fn read_coordinate(reader: csv.Reader, header: [Text], column: Str) -> Coordinate {
  parse_coordinate(read_cell(reader, header, column))
    else fail Problem.bad_coordinate(reader.line, column)
}

fn parse_coordinate(cell: Str) -> Coordinate? {
  length = try Metres.from_float(try cell.to_float(), :half_even)
  Coordinate.of(length.units)
}

// The keys are a formation's number and a dancer's.
fn arrange(by_numbers: Map<(Number, Number), Mark>) -> Show {
  if by_numbers.is_empty() { fail Problem.empty }
  formations = Set.of(by_numbers.map((key, _) => key.0)).keys().sorted()
  dancers = Set.of(by_numbers.map((key, _) => key.1)).keys().sorted()
  if dancers.size > max_dancers or formations.size > max_formations { fail Problem.too_large }

  marks = formations.map(formation => dancers.map(dancer => {
    by_numbers.get((formation, dancer)) else fail Problem.no_mark(formation, dancer)
  }))

  Show { dancers, formations, marks }
}

// Returns a sheet of everyone's marks, or of one dancer's.
pub fn format(routine: Show, only: Number? = none) -> Text {
  var text = "formation,dancer,x,y\n"
  for f, formation in routine.formations {
    for d, dancer in routine.dancers {
      if only is some(wanted) and dancer != wanted { continue }
      mark = routine.marks[f][d]
      text.add("{formation},{dancer},{metres(mark.x)},{metres(mark.y)}\n")
    }
  }

  text
}

pub fn metres(millimetres: Int) -> Text {
  Metres.units(millimetres).text().without_trailing_zeros()
}
