const step_right = Transform {
  is_mirrored: false,
  turn: 0,
  scale: same_size,
  shift: Point { x: 500, y: 0 },
}

const twist = Transform {
  is_mirrored: true,
  turn: 45_000,
  scale: 1250,
  shift: Point { x: 0, y: -3 },
}

fn copy_group(members: [Dancer], back: Size, sources: [Dancer], transform: Transform) -> Group {
  Group { members, shape: :copied(Original { back, sources, transform }) }
}

fn sample_plan() -> Plan {
  pair = Group {
    members: [2, 0],
    shape: :stragglers([Mark { x: 500, y: -1500 }, Mark { x: 0, y: 0 }]),
  }

  solo = Group { members: [1], shape: :stragglers([Mark { x: -1_000_000, y: 7 }]) }
  row = Row { first: Point { x: 0, y: 250 }, span: Point { x: -3000, y: 0 } }
  arc = Arc { center: Point { x: 20, y: -40 }, radius: 2000, start: 359_750, sweep: -full_turn }
  groups: List<List<Group>> = [
    [pair, solo],
    [Group { members: [1, 0, 2], shape: :along(:row(row), [1, 2]) }],
    [Group { members: [0, 1, 2], shape: :along(:arc(arc), [1, 1]) }],
    [copy_group([0], 2, [0], step_right), copy_group([1, 2], 0, [0, 1], step_right)],
    [copy_group([0, 1, 2], 1, [2, 1, 0], twist)],
    [copy_group([0, 1, 2], 3, [1, 2, 0], twist)],
  ]

  Plan { dancers: [1, 2, 40], formations: List.filled_by(groups.size, at => 10 * at), groups }
}

fn expanded(symbols: [Symbol]) -> show.Show { read(symbols).expand() }

test "a plan reads back" { expect read(write(sample_plan())) == sample_plan() }

test "members take a shape's marks in order" {
  expect sample_plan().expand().marks[0].map(mark => mark.x) == [0, -1_000_000, 500]
  expect sample_plan().expand().marks[1].map(mark => mark.x) == [-1000, 0, -3000]
}

test "a copy may repeat its own earlier members" {
  expect sample_plan().expand().marks[3].map(mark => mark.x) == [-500, 0, 500]
}

test "a copy of marks that nobody has yet is refused" {
  circular = copy_group([0, 1], each(0, 1), [1, 0], step_right)
  symbols = write(Plan { dancers: [1, 2], formations: [1], groups: [[circular]] })
  expect expanded(symbols) fails Malformed {}
}

test "symbols that are cut short anywhere, or that run on, are refused" {
  symbols = write(sample_plan())
  for size in 0..symbols.size { expect read(symbols[..size]) fails Malformed {} }
  expect read(symbols + [0]) fails Malformed {}
}

test "damaged symbols are refused, or give everyone one mark in each formation" (
  changes: List<(u8, Symbol)>,
) {
  var symbols = write(sample_plan())
  for (at, symbol) in changes {
    symbols[Int(at) % symbols.size] = symbol
    routine = expanded(symbols) catch _ { continue }
    expect routine.marks.size == routine.formations.size
    expect routine.marks.all(marks => marks.size == routine.dancers.size)
  }
}

test "a plan that drops a dancer, or places one twice or from nowhere, doesn't expand" {
  first = Group { members: [0], shape: :stragglers([Mark { x: 0, y: 0 }]) }
  second = copy_group([1], 0, [0], step_right)
  groups: List<Group> = each(
    [first],
    [first, second, second],
    [first, copy_group([1], 0, [2], step_right)],
    [first, copy_group([1], 1, [0], step_right)],
  )

  expect Plan { dancers: [1, 2], formations: [1], groups: [groups] }.expand() fails Malformed {}
}

// If this fails, codes that have been sent would change their meaning. A new format needs a new
// `first_register` in typing.stet.
test "a code with every kind of group keeps its meaning" {
  code =
    "JTGKDCGMGMGMGMGNXGA2Q8Q50Y003T2BZ7FH9GPQ22V2QG2R1SJ9ZZ00A6G0W8E83H1YY9TVXG0ADFYWKNQV00MHTAA"
  expect typing.spell(write(sample_plan())) == code
  expect expanded(typing.parse(code)).marks[5].map(mark => (mark.x, mark.y))
    == [(2436, -692), (-640, 2355), (-1742, -1832)]
}

// A code names a grid or a unit of angle by its place in these tables.
expect grids == [1000, 500, 250, 200, 100, 50, 25, 20, 10, 5, 2, 1]
expect angle_units == [90_000, 15_000, 5000, 1000, 250, 50, 10, 1]

test "the first release's code for an arc of twelve keeps its meaning" {
  expect expanded(typing.parse("VY3J0T85RWNEJK")).marks[0].map(mark => (mark.x, mark.y)) == [
    (9848, 1736),
    (8660, 5000),
    (6428, 7660),
    (3420, 9397),
    (0, 10_000),
    (-3420, 9397),
    (-6428, 7660),
    (-8660, 5000),
    (-9848, 1736),
    (-9848, -1736),
    (-8660, -5000),
    (-6428, -7660),
  ]
}
