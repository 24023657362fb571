import ./show { Mark }
import ./staging { checked_revision, crowd, jittered, moved, row, usual }

test "any marks can be revised into any others, by any rules" (
  sent: Mark,
  first: Mark,
  more: List<Mark>,
  rules: Rules,
) {
  marks: List<Mark> = [first] + more
  _ = checked_revision([[sent, first] + more], [marks, marks.reversed()], rules)
}

test "a crush can be revised" (seed: Int, tolerance: u8, spacing: u8, reach: u8) {
  sent = crowd(30, 400, seed)
  _ = checked_revision([sent], [jittered(sent, reach, seed +% 1)], Rules { tolerance, spacing })
}

test "a neighbor who was sent away isn't left free to come back by rounding" (seed: Int) {
  around = moved(staging.arc(4, 420.0, 0.0, 90.0), 50, 50)
  meant = moved(staging.arc(4, 510.0, 0.0, 90.0), 50, 50) + [Mark { x: 50, y: 50 }]
  _ = checked_revision([jittered(around, 20, seed) + [Mark { x: 5000, y: 0 }]], [meant])
}

test "three marks take few characters, however far from the origin or exact they are" {
  (offset, tolerance) = each((0, 100), (900_000, 100), (0, 0))
  sent = List.filled_by(
    8,
    seed => moved(jittered(row(40, (-20_000, 0), (1000, 0)), 200, seed), offset, offset),
  )
  var meant = copy sent
  for f in [1, 4, 7] { meant[f][5 * f] = moved(sent[f], 1234, -2345)[5 * f] }
  expect checked_revision(sent, meant, Rules { ..usual, tolerance }).size <= 50
}
