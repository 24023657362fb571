import random
import ./staging { block, crowd, jittered, row, sheet_of, usual }

fn reserve(sent: [Mark], meant: List<Mark>, rules: Rules = usual) -> Reservation {
  Reservation(staging.allowance_for(rules), sheet_of([meant]).rows[0], sent.map(mark => some(mark)))
}

fn movers(reserved: Reservation) -> List<Dancer> {
  show.everyone(reserved.kept.size).filter(dancer => reserved.kept[dancer] is none)
}

test "a dancer who has to move steps round a neighbor who needn't" {
  sent = row(2, (0, 0), (2000, 0))
  reserved = reserve(sent, row(2, (-80, 0), (520, 0)))
  expect movers(reserved) == [1] and reserved.marks[1].x >= 500
}

test "a named dancer doesn't step aside, so a neighbor who's in the way has to" {
  sent = row(3, (0, 0), (600, 0))
  meant: List<Mark> = [Mark { x: 60, y: 0 }, Mark { x: 670, y: 0 }, Mark { x: 1200, y: 0 }]
  expect movers(reserve(sent, meant, staging.with_named([1]))) == [0]

  crowded = reserve(sent, meant, staging.with_named([1], Rules { ..usual, spacing: 560 }))
  expect movers(crowded) == [0, 1] and crowded.marks[0] == meant[0]
}

test "a neighbor is sent away if there's no room, and mustn't be left free to come back" {
  // The last dancer is hemmed in, whichever way it steps.
  around = staging.arc(4, 420.0, 0.0, 90.0)
  hemmed = reserve(
    around + [Mark { x: 2000, y: 0 }],
    staging.arc(4, 510.0, 0.0, 90.0) + [Mark { x: 0, y: 0 }],
  )
  expect movers(hemmed) == [0, 1, 2, 3, 4]
  expect hemmed.still_displaces(usual, 4, Mark { x: 0, y: 0 })
  expect not hemmed.still_displaces(usual, 4, Mark { x: 90, y: 0 })
}

test "the reserved marks keep the rules in any crush" (seed: Int, tolerance: u8, reach: u8) {
  rules = Rules { tolerance, spacing: 500 }
  sent = crowd(20, 1200, seed)
  meant = jittered(sent, reach, seed +% 1)
  given = staging.show_of([reserve(sent, meant, rules).marks])
  expect staying.accept(rules, sheet_of([meant]), staging.show_of([sent]), given)
}

test "whoever is named in a tight block of 20 by 10, 29 marks change at most" {
  sent = block(20, 10, (0, 0), (500, 500))
  rules = staging.with_named([each(1..=200)])
  expect movers(reserve(sent, staging.moved(sent, 30, 30), rules)).size <= 29
}

test "a correction in any block moves at most the lead's row and column" (seed: Int) {
  var rng = random.new(seed)
  (width, depth, spacing) = (rng.between(1, 12), rng.between(1, 8), rng.between(300, 900))
  step = spacing + rng.below(3) * rng.below(15)
  sent = block(width, depth, (0, 0), (step, step))
  meant = staging.moved(sent, rng.between(-70, 70), rng.between(-70, 70))
  rules = staging.with_named([rng.between(1, sent.size)], Rules { ..usual, spacing })
  expect movers(reserve(sent, meant, rules)).size <= width + depth - 1
}

test "two leads whose row and column cross move only their own rows and columns" {
  sent = block(20, 10, (0, 0), (500, 500))
  rules = staging.with_named(each([6, 61], [61, 106], [17, 88]))
  expect movers(reserve(sent, staging.moved(sent, 30, 30), rules)).size <= 2 * 29
}
