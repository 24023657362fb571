import ./coder
import ./show { Mark }
import ./staging { arc, checked_revision, crowd, jittered, mirrored, moved, row, turned, usual }

test "any marks can be revised into any others, by any rules" (
  sent: Mark,
  first: Mark,
  more: List<Mark>,
  rules: Rules,
) {
  marks: List<Mark> = [first] + more
  _ = checked_revision([[sent, first] + more], [marks, marks.reversed()], rules)
}

test "a crush can be revised" (seed: Int, tolerance: u8, spacing: u8, reach: u8) {
  sent = crowd(30, 400, seed)
  _ = checked_revision([sent], [jittered(sent, reach, seed +% 1)], Rules { tolerance, spacing })
}

test "a crush can be revised for named dancers" (
  seed: Int,
  tolerance: u8,
  reach: u8,
  picks: List<u8>,
) {
  sent = crowd(20, 1200, seed)
  rules = staging.with_named(picks.map(pick => pick % 20 + 1), Rules { tolerance, spacing: 500 })
  _ = checked_revision([sent], [jittered(sent, reach, seed +% 1)], rules)
}

test "a neighbor who was sent away isn't left free to come back by rounding" (seed: Int) {
  around = moved(arc(4, 420.0, 0.0, 90.0), 50, 50)
  meant = moved(arc(4, 510.0, 0.0, 90.0), 50, 50) + [Mark { x: 50, y: 50 }]
  _ = checked_revision([jittered(around, 20, seed) + [Mark { x: 5000, y: 0 }]], [meant])
}

test "three marks take few characters, however far from the origin or exact they are" {
  (offset, tolerance) = each((0, 100), (900_000, 100), (0, 0))
  sent = List.filled_by(
    8,
    seed => moved(jittered(row(40, (-20_000, 0), (1000, 0)), 200, seed), offset, offset),
  )
  var meant = copy sent
  for f in [1, 4, 7] { meant[f][5 * f] = moved(sent[f], 1234, -2345)[5 * f] }
  expect checked_revision(sent, meant, Rules { ..usual, tolerance }).size <= 50
}

// Returns the kinds and sizes of a revision's groups, in the order of their formations.
fn chosen(sent: List<List<Mark>>, formations: List<List<Mark>>) -> List<Text> {
  planned = coder.read_revision(staging.show_of(sent), checked_revision(sent, formations)).planned
  planned.groups.join([]).map(group => "{group.shape.title()} {group.members.size}")
}

fn roomy(count: Size, seed: Int = 1) -> List<Mark> { crowd(count, 30_000, seed) }

test "a formation that's moved or turned is one copy of itself" {
  sent = roomy(60)
  meant = each(moved(sent, 1000, 0), moved(sent, 707, -707), turned(sent, 30.0))
  expect chosen([roomy(60, 2), sent], [roomy(60, 2), meant]) == ["copy 60"]
}

test "a shift keeps marks that were sent at the very edge of the tolerance" {
  // Most of the misses are to one side, so their mean is far from the middle of them all.
  misses = arc(50, 99.0, 0.0, 2.0) + arc(10, 99.0, 0.0, 36.0)
  sent = roomy(60)
  meant = List.filled_by(60, at => moved(sent, misses[at].x + 707, misses[at].y - 707)[at])
  expect chosen([sent], [meant]) == ["copy 60"]
  expect chosen([sent], [meant[..59] + roomy(1, 2)]).sorted() == ["copy 59", "stragglers 1"]
}

test "scattered dancers who all move the same way are one copy" {
  sent = roomy(200)
  meant = List.filled_by(200, at => moved(sent, if at % 23 == 0 { 1500 } else { 0 }, 0)[at])
  expect chosen([sent], [meant]) == ["copy 9"]
}

test "some dancers may form a new figure, or mirror those who stay" {
  side = moved(crowd(20, 9000), 12_000, 0)
  sent = side + moved(crowd(20, 9000, seed: 2), -12_000, 0)
  expect chosen([sent], [side + arc(20, 2500.0, 0.0, 18.0)]) == ["ring 20"]
  expect chosen([sent], [side + row(20, (-900, 0), (-700, 300))]) == ["row 20"]
  expect chosen([sent], [side + mirrored(side)]) == ["mirror 20"]
}

test "formations that trade numbers are copies of what was sent" {
  sent = List.filled_by(10, seed => roomy(20, seed))
  expect chosen(sent, sent[1..] + sent[..1]) == List.filled(10, "copy 20")
}

test "figures that cross and jostle can be revised" (
  seed: Int,
  tolerance: u8,
  jitter: u8,
  step: u8,
) {
  marks =
    row(12, (-3000, -100), (505, 20)) + row(12, (30, -3000), (0, 500)) + arc(12, 1000.0, 3.0, 30.0)
  meant = moved(jittered(marks, jitter / 4, seed), step, 0)
  _ = checked_revision([marks, marks], [meant, mirrored(meant)], Rules { tolerance, spacing: 500 })
}
