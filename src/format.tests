fn sample_plan() -> Plan {
  pair = Group {
    members: [2, 0],
    shape: :stragglers([Mark { x: 500, y: -1500 }, Mark { x: 0, y: 0 }]),
  }

  solo = Group { members: [1], shape: :stragglers([Mark { x: -1_000_000, y: 7 }]) }
  Plan { dancers: [1, 2, 40], formations: [10], groups: [[pair, solo]] }
}

test "a plan reads back" { expect read(write(sample_plan())) == sample_plan() }

test "members take a shape's marks in order" {
  expect sample_plan().expand().marks[0].map(mark => mark.x) == [0, -1_000_000, 500]
}

test "symbols that are cut short anywhere, or that run on, are refused" {
  symbols = write(sample_plan())
  for size in 0..symbols.size { expect read(symbols[..size]) fails Malformed {} }
  expect read(symbols + [0]) fails Malformed {}
}

test "damaged symbols are refused, or give everyone one mark in each formation" (
  changes: List<(u8, Symbol)>,
) {
  var symbols = write(sample_plan())
  for (at, symbol) in changes {
    symbols[Int(at) % symbols.size] = symbol
    routine = (read(symbols).expand()) catch _ { continue }
    expect routine.marks.size == routine.formations.size
    expect routine.marks.all(marks => marks.size == routine.dancers.size)
  }
}
