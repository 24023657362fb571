import random
import ./geometry { Point }
import ./show
import ./staging { crowd }

test "any part of a row, an arc or a ring keeps its marks" (seed: Int, is_even: Bool) {
  var rng = random.new(seed)
  ends = crowd(2, 40_000, seed)
  sweep = each(rng.between(-359_000, 359_000), full_turn, -full_turn)
  around = Arc {
    center: Point { x: 0, y: 500 },
    radius: 40_000,
    start: rng.below(full_turn),
    sweep,
  }

  curve = each(Curve.row(row_between(ends[0], ends[1])), Curve.arc(around))
  gaps: List<Gap> = List.filled_by(11, _ => if is_even { 1 } else { rng.between(1, 30) })
  group = Group { members: show.everyone(12), shape: :along(curve, gaps) }
  marks = group.marks([], [])

  start = if curve is :arc(ring) and ring.is_ring() { rng.below(12) } else { 0 }
  var positions: List<Size> = List.filled_by(12, at => (start + at) % 12)
  for _ in 0..rng.between(1, 10) { positions.remove(rng.below(positions.size)) }
  part = part_of(group, positions) else panic("two members make a curve")
  for at, given in part.marks([], []) {
    expect given is some(mark)
      and marks[part.members[at]] is some(before)
      and mark.squared_distance(before) <= 2 * 2 * 2
  }
}
