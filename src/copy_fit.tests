import ./geometry { Point }
import ./staging { crowd }

test "a transform is recovered from the marks that it gave" (
  is_mirrored: Bool,
  degrees: u8,
  x: i8,
  y: i8,
) {
  shift = Point { x: 100 * Int(x), y: 100 * Int(y) }
  transform = Transform {
    is_mirrored,
    turn: 1000 * Int(degrees),
    scale: each(500, 1000, 1250),
    shift,
  }

  var sums = Sums(is_mirrored)
  for mark in crowd(5, 4000) {
    sums.add(vector.of(mark), vector.of(transform.apply(mark) else panic("it's on the floor")))
  }

  expect sums.fit().rounded(50) == transform
}

test "sources on one mark are only moved" {
  var sums = Sums(false)
  for _ in 0..3 { sums.add(Vector { x: 100.0 }, Vector { y: 200.0 }) }
  expect sums.fit().rounded(100)
    == Transform { is_mirrored: false, turn: 0, scale: same_size, shift: Point { x: -100, y: 200 } }
}
