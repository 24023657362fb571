import ./show { Rules }
import ./staging { arc, block, checked_code, chosen, crowd, jittered, moved, row, with_named }

fn chorus() -> List<Mark> { block(20, 10, (-9000, 0), (1000, 1200)) }

test "naming dancers who get their very marks anyway changes nothing" {
  expect checked_code([chorus()], with_named([17, 88])) == checked_code([chorus()])
}

test "named dancers who stand right on a figure stay in it" {
  // The usual tolerance would round this row by 30.
  marks = row(20, (30, 0), (1000, 0))
  expect chosen([marks], with_named(each([4], List.filled_by(20, at => at + 1)))) == ["row 20"]
}

test "a ring that loses a named dancer is one arc" {
  marks = jittered(arc(60, 9000.0, 0.0, 6.0), 60)
  expect chosen([marks], with_named([each(1, 25, 60)])) == ["arc 59", "stragglers 1"]
}

test "a block carries on past named dancers who are well out of line" {
  var marks = jittered(chorus(), 60)
  for at in [46, 87] { marks[at] = moved(chorus(), 90, 0)[at] }
  expect chosen([marks], with_named([47, 88])) == ["copy 176", "row 2", "row 2", "row 20"]
}

test "a row that would crowd a named dancer's very mark gives way" {
  // The middle dancer stands 80 back from the row, and the named one is 470 in front of the row.
  var marks = row(41, (-20_000, 0), (1000, 0)) + [Mark { x: 0, y: 470 }]
  marks[20].y = -80
  expect not chosen([marks], with_named([42])).has("row 41")
}

test "figures that cross and jostle keep the rules, whoever is named" (
  seed: Int,
  tolerance: u8,
  jitter: u8,
  picks: List<u8>,
) {
  rows = block(6, 3, (-1500, 0), (505, 510))
  marks = jittered(rows + arc(12, 2000.0, 3.0, 30.0) + crowd(2, 2000, seed), jitter / 4, seed)
  rules = with_named(picks.map(pick => pick % 32 + 1), Rules { tolerance, spacing: 500 })
  _ = checked_code([marks], rules)
  _ = staging.checked_revision([marks[..each(1, 20)]], [marks, moved(marks, 700, 0)], rules)
}
