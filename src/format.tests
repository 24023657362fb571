fn sample_plan() -> Plan {
  pair = Group {
    members: [2, 0],
    shape: :stragglers([Mark { x: 500, y: -1500 }, Mark { x: 0, y: 0 }]),
  }

  solo = Group { members: [1], shape: :stragglers([Mark { x: -1_000_000, y: 7 }]) }
  row = Row { first: Point { x: 0, y: 250 }, span: Point { x: -3000, y: 0 } }
  arc = Arc { center: Point { x: 20, y: -40 }, radius: 2000, start: 359_750, sweep: -full_turn }
  groups: List<List<Group>> = [
    [pair, solo],
    [Group { members: [1, 0, 2], shape: :along(:row(row), [1, 2]) }],
    [Group { members: [0, 1, 2], shape: :along(:arc(arc), [1, 1]) }],
  ]

  Plan { dancers: [1, 2, 40], formations: List.filled_by(groups.size, at => 10 * at), groups }
}

test "a plan reads back" { expect read(write(sample_plan())) == sample_plan() }

test "members take a shape's marks in order" {
  expect sample_plan().expand().marks[0].map(mark => mark.x) == [0, -1_000_000, 500]
  expect sample_plan().expand().marks[1].map(mark => mark.x) == [-1000, 0, -3000]
}

test "symbols that are cut short anywhere, or that run on, are refused" {
  symbols = write(sample_plan())
  for size in 0..symbols.size { expect read(symbols[..size]) fails Malformed {} }
  expect read(symbols + [0]) fails Malformed {}
}

test "damaged symbols are refused, or give everyone one mark in each formation" (
  changes: List<(u8, Symbol)>,
) {
  var symbols = write(sample_plan())
  for (at, symbol) in changes {
    symbols[Int(at) % symbols.size] = symbol
    routine = (read(symbols).expand()) catch _ { continue }
    expect routine.marks.size == routine.formations.size
    expect routine.marks.all(marks => marks.size == routine.dancers.size)
  }
}
