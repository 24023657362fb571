fn parse_rows(rows: Str) -> Show { parse("formation,dancer,x,y\n{rows}").routine }

test "rows and columns may come in any order, and other columns are ignored" {
  routine = parse(
    "\u{feff}Dancer, X ,Y,name,Formation\r\n9,1.5,-2,Ann,20\r\n,,,,\r\n4, 0 ,.25,Bo,20\r\n"
  ).routine
  expect format(routine) == "formation,dancer,x,y\n20,4,0,0.25\n20,9,1.5,-2\n"
  expect format(routine, only: 9) == "formation,dancer,x,y\n20,9,1.5,-2\n"
}

test "other columns may share a name, and empty rows may be anywhere and of any width" {
  routine = parse(",,\n\nnote,formation,dancer,x,y,Note\n \n,,\nlift,1,2,3,4,\n,,,,,,,,\n").routine
  expect format(routine) == "formation,dancer,x,y\n1,2,3,4\n"
}

test "a sheet is refused if it's unclear which cell holds a mark" {
  expect parse("formation,dancer,x,y,X\n1,1,0,0,5") fails Problem.second_column("x")
  expect parse_rows(each("1,1,0,5,2", "1,1,0")) fails Problem.wrong_cell_count(2)
  expect parse("") fails Problem.no_column("formation")
}

test "a mark is read to the nearest millimetre" {
  expect parse_rows("1,1,0.70710678,-1.2e-16").marks == [[Mark { x: 707, y: 0 }]]
}

test "what's rounded off a mark is kept, to the nanometre" {
  expect read_rows("formation,dancer,x,y\n1,1,0.70710678,-0.0014").0 == [
    Row {
      formation: 1,
      dancer: 1,
      mark: Mark { x: 707, y: -1 },
      x_remainder: 106_780,
      y_remainder: -400_000,
    },
  ]
}

test "any mark reads back as it was written" (number: Number, mark: Mark) {
  routine = Show { dancers: [number], formations: [number], marks: [[mark]] }
  row = Row { formation: number, dancer: number, mark }
  expect parse(format(routine)) == Sheet { routine, rows: [[row]], is_rounded: false }
}

test "every dancer needs exactly one mark in every formation" {
  expect parse_rows("1,1,0,0\n1,2,1,0\n2,2,0,0") fails Problem.no_mark(2, 1)
  expect parse_rows("1,1,0,0\n1,1,0,0") fails Problem.second_mark(3, 1, 1)
  expect parse_rows("") fails Problem.empty
}

test "a bad cell is named" {
  expect parse("formation,dancer,x\n") fails Problem.no_column("y")
  for cell in ["", "-1", "1.5", "1000000000"] {
    expect parse_rows("1,{cell},0,0") fails Problem.bad_number(2, "dancer")
  }

  for cell in ["", "left", "nan", "inf", "1e300", "1000.001"] {
    expect parse_rows("1,1,0,{cell}") fails Problem.bad_coordinate(2, "y")
  }
}

test "a sheet that no code could hold is refused" {
  dancers = List.filled_by(max_dancers + 1, number => "1,{number},0,0")
  expect parse_rows(dancers[1..].join("\n")).dancers.size == max_dancers
  expect parse_rows(dancers.join("\n")) fails Problem.too_large

  formations = List.filled_by(max_formations + 1, number => "{number},1,0,0")
  expect parse_rows(formations.join("\n")) fails Problem.too_large
}

test "every coordinate is printed exactly, and reads back" {
  set_time_limit(120s)
  for millimetres in -show.max_coordinate..=show.max_coordinate {
    text = metres(millimetres)
    expect text == Metres.units(millimetres).text().without_trailing_zeros()
    expect parse_coordinate(text) == (millimetres, 0)
  }
}
