import ./geometry { Point, Transform }
import ./plan { Original }
import ./staging { moved, row }

const held = Show {
  dancers: [1, 2, 3, 9],
  formations: [10, 20, 30],
  marks: [row(4, (0, 0), (1000, 0)), row(4, (0, 2000), (1000, 0)), row(4, (0, 0), (0, -700))],
}

fn raised(members: [Dancer], back: Size, sources: [Dancer], by: geometry.Length) -> Group {
  transform = Transform { ..geometry.unchanged, shift: Point { x: 0, y: by } }
  Group { members, shape: :copied(Original { back, sources, transform }) }
}

fn straggler(member: Dancer, x: Int, y: Int) -> Group {
  Group { members: [member], shape: :stragglers([Mark { x, y }]) }
}

// Dancer 2 and formation 20 go, and dancer 5 and formations 15 and 40 come.
fn sample_patch() -> Plan {
  Plan {
    dancers: [1, 3, 5, 9],
    formations: [10, 15, 30, 40],
    groups: [
      [straggler(2, 500, 500), raised([3], 1, [3], 250)],
      [raised([0, 1, 2, 3], 2, [0, 1, 2, 3], 1000)],
      [raised([2], 0, [3], -700)],
      [raised([0, 1, 2, 3], 6, [0, 1, 2, 3], 100)],
    ],
  }
}

fn revised(routine: Show, symbols: [Symbol]) -> Show {
  proved require show.is_valid(routine)

  read(routine, symbols).apply(routine)
}

test "a patch reads back" {
  expect read(held, write_patch(held, sample_patch()))
    == Revision { kind: :patch, planned: sample_patch() }
}

test "a patch keeps the other marks, and may copy what was sent or what it has revised" {
  given = revised(held, write_patch(held, sample_patch()))
  expect given.dancers == [1, 3, 5, 9] and given.formations == [10, 15, 30, 40]
  expect given.marks.map(marks => marks.map(mark => (mark.x, mark.y))) == [
    [(0, 0), (2000, 0), (500, 500), (3000, 250)],
    [(0, 1000), (2000, 1000), (500, 1500), (3000, 1250)],
    [(0, 0), (0, -1400), (0, -2800), (0, -2100)],
    [(0, 2100), (2000, 2100), (0, 100), (3000, 2100)],
  ]
}

test "an exact revision gives any show" (first: Mark, more: List<Mark>) {
  marks: List<Mark> = [first] + more
  routine = staging.show_of([marks, marks.reversed()])
  expect revised(held, write_exact(held, routine)) == routine
}

test "a revision is refused for any other marks or numbers" {
  other = each(
    Show { ..held, dancers: [1, 2, 3, 8] },
    Show { ..held, formations: [10, 20, 31] },
    Show { ..held, marks: held.marks.reversed() },
    Show { ..held, marks: held.marks[..2] + [moved(held.marks[2], 0, 1)] },
  )

  symbols = each(write_patch(held, sample_patch()), write_exact(held, held))
  expect revised(other, symbols) fails Mismatch {}
}

test "a patch that leaves a dancer with no mark, or the show with nobody, is refused" {
  planned = each(
    Plan { dancers: [1, 4], formations: [10], groups: [[]] },
    Plan { dancers: [1], formations: [11], groups: [[]] },
    Plan { dancers: [], formations: [10], groups: [[]] },
    Plan { dancers: [1], formations: [], groups: [] },
  )

  expect revised(held, write_patch(held, planned)) fails Malformed {}
}

test "a damaged patch is refused, or gives everyone one mark in each formation" (
  changes: List<(u8, Symbol)>,
) {
  var content = copy frame.unwrap(write_patch(held, sample_patch())).body[fingerprint_size..]
  for (at, symbol) in changes {
    content[Int(at) % content.size] = symbol
    routine = revised(held, seal(held, :patch, content)) catch _ { continue }
    expect routine.marks.size == routine.formations.size
    expect routine.marks.all(marks => marks.size == routine.dancers.size)
  }
}
