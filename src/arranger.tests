import ./show { Mark, Rules }
import ./staging { block, checked_code, chosen, crowd, jittered, mirrored, moved, shuffled, turned }

// These crowds have pairs that only just keep their spacing, which is tested elsewhere.
const no_spacing = Rules { tolerance: 100, spacing: 0 }

fn wing() -> List<Mark> { moved(crowd(30, 4000), 5000, 6000) }

test "one side mirrors the other, in each usual way of numbering them" {
  (right, left) = (wing(), mirrored(wing()))
  alternating = List.filled_by(60, at => if at % 2 == 0 { right[at / 2] } else { left[at / 2] })
  marks = each(right + left, right + left.reversed(), alternating)
  expect chosen([moved(marks, 12_345, 0)], no_spacing) == ["mirror 30", "stragglers 30"]
}

test "a mirror or a copy is found even when the numbers are shuffled" {
  expect chosen([shuffled(wing() + mirrored(wing()))], no_spacing) == ["mirror 30", "stragglers 30"]
  expect chosen([wing(), shuffled(turned(wing(), 25.0))], no_spacing) == ["copy 30"]
}

test "a quarter is mirrored into a half, and that into the whole" {
  half = wing() + mirrored(wing())
  expect chosen([half + mirrored(turned(half, 180.0))], no_spacing)
    == ["mirror 30", "mirror 60", "stragglers 30"]
}

test "a block is a row and its repeats" {
  (width, depth) = each((20, 10), (40, 5))
  marks = block(width, depth, (-9000, 0), (900, 1300))
  groups = chosen([jittered(marks, each(0, 20))])

  // The row may run either way.
  expect [width, depth].any(size => groups == ["copy {200 - size}", "row {size}"])
}

test "a pinwheel is a spoke and its repeats" {
  marks = List.filled_by(5, at => turned(wing()[..12], 72.0 * F64(at))).join([])
  expect chosen([marks], no_spacing) == ["copy 48", "stragglers 12"]
}

test "a crush that's nearly symmetrical keeps the rules" (seed: Int, tolerance: u8, jitter: u8) {
  side = crowd(15, 1000, seed)
  marks = jittered(side + mirrored(side), jitter / 4, seed)
  _ = checked_code([marks, turned(marks, 50.0, 0.9), shuffled(marks, seed)], Rules {
    tolerance,
    spacing: 500,
  })
}
