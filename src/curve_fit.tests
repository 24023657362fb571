import ./geometry { Point }

fn shape_of(pairs: [(Int, Int)], bend: Bend, pace: Pace) -> Shape? {
  points = pairs.map(((x, y)) => Vector { x: F64(x), y: F64(y) })
  (try fit(points, bend, pace, 100.0)).rounded(500)
}

test "a ragged row is straightened" {
  row = Row { first: Point { x: 0, y: 3000 }, span: Point { x: 0, y: -3000 } }
  expect shape_of([(10, 3020), (-30, 1990), (20, 1000), (0, -20)], :straight, :even)
    == :along(:row(row), [1, 1, 1])
}

test "an uneven row keeps its gaps" {
  pairs = [(0, 0), (500, 0), (2000, 0), (3000, 0)]
  expect shape_of(pairs, :straight, :even) is none
  expect shape_of(pairs, :straight, :uneven) is some(:along(:row(_), [1, 3, 2]))
}

test "an arc may run clockwise, and one that closes is a ring" {
  pairs = [(1000, 2000), (3000, 0), (1000, -2000), (-1000, 0)]
  half = Arc { center: Point { x: 1000, y: 0 }, radius: 2000, start: 90_000, sweep: -180_000 }
  expect shape_of(pairs[..3], :round, :even) == :along(:arc(half), [1, 1])
  expect shape_of(pairs, :round, :even)
    == :along(:arc(Arc { ..half, sweep: -full_turn }), [1, 1, 1])
  expect shape_of(pairs, :straight, :uneven) is none
}

test "points that coincide or double back fit nothing" {
  (bend, pace) = (each(Bend.all), each(Pace.all))
  expect shape_of([(5, 5), (5, 5), (5, 5)], bend, pace) is none
  expect shape_of([(0, 0), (2000, 0), (1000, 0)], bend, pace) is none
}
