import ./show { Coordinate }
import ./staging { allowance_for, with_named }

const usual = allowance_for(staging.usual)

// Dancer 1 is at the origin, and dancer 2 is at (x, y).
fn duet(x: Coordinate, y: Coordinate) -> Show {
  Show { dancers: [1, 2], formations: [1], marks: [[Mark { x: 0, y: 0 }, Mark { x, y }]] }
}

test "the tolerance is a circle, and includes its edge" {
  expect usual.accept(duet(2000, 0), duet(2060, 80))
  expect not usual.accept(duet(2000, 0), duet(2061, 80))
}

test "a named dancer has no tolerance, and the others keep theirs" {
  expect not allowance_for(with_named([2])).accept(duet(2000, 0), duet(2000, 1))
  expect allowance_for(with_named([2])).accept(duet(2000, 0), duet(2000, 0))
  expect allowance_for(with_named([1])).accept(duet(2000, 0), duet(2060, 80))
}

test "a pair may come as close as the spacing, and no closer" {
  expect usual.accept(duet(550, 0), duet(500, 0))
  expect not usual.accept(duet(500, 0), duet(499, 0))
}

test "a pair that was meant to be close may move apart, or come 10 closer, and no more" {
  expect usual.accept(duet(499, 0), duet(each(489, 499, 599), 0))
  expect not usual.accept(duet(499, 0), duet(488, 0))
  expect usual.accept(duet(240, 320), duet(234, 312))
  expect not usual.accept(duet(240, 320), duet(235, 311))
  expect usual.accept(duet(each(0, 10), 0), duet(0, 0))
  expect not usual.accept(duet(10, 1), duet(0, 0))
}

test "rounded marks leave room for what was rounded off" {
  careful = Allowance { ..usual, is_rounded: true }
  expect careful.accept(duet(2000, 0), duet(2099, 0))
  expect not careful.accept(duet(2000, 0), duet(2100, 0))
  expect careful.accept(duet(499, 0), duet(each(499, 500), 0))
  expect not careful.accept(duet(499, 0), duet(498, 0))
  expect careful.accept(duet(497, 0), duet(489, 0))
  expect not careful.accept(duet(497, 0), duet(488, 0))
}

test "nobody may be dropped, renumbered or swapped" {
  intended = duet(2000, 0)
  expect not usual.accept(intended, Show { ..intended, dancers: [1, 3] })
  expect not usual.accept(intended, Show { ..intended, formations: [2] })
  expect not usual.accept(intended, Show { ..intended, marks: [] })
  expect not usual.accept(intended, Show { ..intended, marks: [[Mark { x: 0, y: 0 }]] })
  expect not usual.accept(intended, Show { ..intended, marks: [intended.marks[0].reversed()] })
}
