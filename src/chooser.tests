import ./show { Mark, Rules }
import ./staging {
  arc, checked_code, chosen, crowd, jittered, mirrored, moved, row, shuffled, turned, usual,
}

test "each figure gets its own description, and the rest are stragglers" {
  marks = row(30, (-9000, -9500), (650, 20))
    + arc(24, 8000.0, 0.0, 15.0)
    + arc(15, 12_000.0, 40.0, 7.0)
    + crowd(6, 4000)
  expect chosen([jittered(marks)]) == ["arc 15", "ring 24", "row 30", "stragglers 6"]
}

test "figures are still worth describing when their numbers are shuffled" {
  marks = row(30, (-9000, -9500), (650, 20)) + arc(40, 8000.0, 10.0, 5.0)
  expect chosen([shuffled(marks)]) == ["arc 40", "row 30"]
}

test "an uneven row is worth describing" {
  var marks = row(60, (0, 0), (600, 450))
  marks.retain(mark => (mark.x / 600).pow(3) % 61 < 36)
  expect chosen([marks]) == ["uneven row {marks.size}"]
}

test "a dancer at the point of a V belongs to only one of its arms" {
  left = row(21, (-14_000, 14_000), (700, -700))
  expect chosen([left + row(20, (700, 700), (700, 700))]) == ["mirror 20", "row 21"]
  expect chosen([left + row(20, (1300, 700), (1300, 700))]) == ["row 20", "row 21"]
}

test "a row that would crowd a bystander is rejected, though it's within tolerance" {
  // The middle dancer stands 80 back from the row, to keep 500 from someone in front of it.
  var marks = row(41, (-20_000, 0), (1000, 0)) + [Mark { x: 0, y: 420 }]
  marks[20].y = -80
  expect chosen([marks], Rules { ..usual, spacing: 400 }) == ["row 41", "stragglers 1"]
  expect not chosen([marks]).has("row 41")

  goal = Goal.for_code(staging.allowance_for(usual), staging.show_of([marks]).dancers, marks, [])
  whole_row = offers.make(:chain(show.everyone(41)), goal, Draft(goal))
  groups = place_ready(Draft(goal), goal, whole_row).groups
  expect groups[..2].map(group => "{group.shape.title()} {group.members.size}")
    == ["row 20", "row 20"]
}

test "a row at exactly the spacing stays a row" {
  expect chosen([row(40, (-7000, 1250), (500, 0))]) == ["row 40"]
}

test "couples round a ring stay a figure, however they're numbered" {
  (radius, start) = each((1300.0, 5.0), (4000.0, 0.0), (6130.0, 11.0))
  (inner, outer) = (arc(16, radius, start, 22.5), arc(16, radius + 400.0, start, 22.5))
  by_couple = List.filled_by(32, at => if at % 2 == 0 { inner[at / 2] } else { outer[at / 2] })
  marks = moved(each(inner + outer, by_couple), each(0, 1234), 0)
  expect checked_code([marks], is_rounded: each(false, true)).size <= 35
}

test "a slanted row that's closer than the spacing stays a row" {
  expect chosen([turned(row(24, (0, 0), (each(300, 499), 0)), 15.0)]) == ["row 24"]
}

test "figures that cross and jostle keep the rules" (seed: Int, tolerance: u8, jitter: u8) {
  marks =
    row(12, (-3000, -100), (505, 20)) + row(12, (30, -3000), (0, 500)) + arc(12, 1000.0, 3.0, 30.0)
  _ = checked_code([jittered(marks, jitter / 4, seed)], Rules { tolerance, spacing: 500 })
}

test "figures at the edge of the floor keep the rules" {
  edge = row(9, (-1_000_000, 1_000_000), (250_000, 0)) + arc(12, 1_000_000.0, 0.0, 30.0)
  _ = checked_code([edge], Rules {
    tolerance: each(0, 100, 1_000_000),
    spacing: each(0, 1_000_000),
  })
}

test "a formation that's moved, turned, spread or mirrored is one copy" {
  first = crowd(60, 8000)
  expect chosen([first, moved(first, 1234, -500)]) == ["copy 60"]
  expect chosen([first, moved(turned(mirrored(first), 100.0), 0, 3000)]) == ["mirror 60"]

  spread = turned(first, 37.0, scale: 1.2)
  expect chosen([first, spread], Rules { ..usual, spacing: 100 }) == ["copy 60"]

  // The first dancer is rounded 87 away from a close neighbor, and spreading makes that 104.
  expect chosen([first, spread]) == ["copy 59", "stragglers 1"]
}

test "groups that go their own ways are copied one by one" {
  first = crowd(60, 8000)
  second = List.filled_by(60, at => moved(first, if at % 2 == 0 { 20_000 } else { -20_000 }, 0)[at])
  expect chosen([first, second[..56] + crowd(4, 3000)]) == ["copy 28", "copy 28", "stragglers 4"]
}

test "a reprise of a much earlier formation is a copy" {
  formations = List.filled_by(12, seed => crowd(20, 5000, seed))
  expect chosen(formations + [mirrored(formations[0])]) == ["mirror 20"]
}

test "errors don't build up through copies of copies" {
  first = crowd(20, 3000)
  _ = checked_code(List.filled_by(20, step => turned(first, 7.3 * F64(step), 1.07.powi(step))))
}

test "a copy that would crowd a bystander leaves out the dancer at fault" {
  // The first dancer is rounded to x = 0, which is too near to where the bystander goes next.
  roomy = turned(crowd(30, 4000), 0.0, scale: 2.0)
  first: List<Mark> = [Mark { x: 40, y: 0 }] + moved(roomy, 9000, 0)
  bystander = row(1, (-460, 0), (0, 0))
  formations: List<List<Mark>> = [first + moved(bystander, -9000, 0), first + bystander]
  expect chosen(formations, Rules { ..usual, spacing: 400 }) == ["copy 31", "stragglers 1"]
  expect chosen(formations) == ["copy 30", "stragglers 2"]
}

test "two teams that trade figures are copies of each other" {
  (left, right) = (moved(crowd(30, 4000), -6000, 0), moved(crowd(30, 4000, seed: 5), 6000, 0))
  expect chosen([left + right, turned(right, 10.0) + left.reversed()]) == ["copy 30", "copy 30"]
}
