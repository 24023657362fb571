test "a row, worked by hand" {
  row = Curve.row(Row { first: Point { x: -500, y: 0 }, span: Point { x: 1000, y: -2000 } })
  expect row.mark(0, 3) == Mark { x: -500, y: 0 }
  expect row.mark(1, 3) == Mark { x: -167, y: -667 }
  expect row.mark(3, 3) == Mark { x: 500, y: -2000 }
}

test "an arc ends at its sweep, and a ring one gap short of it" {
  arc = Arc { center: Point { x: 0, y: 100 }, radius: 1000, start: 90_000, sweep: -90_000 }
  expect Curve.arc(arc).mark(1, 2) == Mark { x: 707, y: 807 }
  expect Curve.arc(arc).mark(2, 2) == Mark { x: 1000, y: 100 }
  expect Curve.arc(Arc { ..arc, sweep: -full_turn }).mark(3, 3) == Mark { x: -1000, y: 100 }
  expect Curve.arc(Arc { ..arc, radius: max_length }).mark(0, 1) is none
}

test "a transform mirrors, turns, scales and then shifts" {
  transform = Transform {
    is_mirrored: true,
    turn: 90_000,
    scale: 1500,
    shift: Point { x: 1, y: 2 },
  }

  expect transform.apply(Mark { x: 1000, y: 200 }) == Mark { x: -299, y: -1498 }
  expect transform.apply(Mark { x: 1_000_000, y: 0 }) is none
}

test "every direction is accurate, and stays as it is so that old codes keep their meaning" {
  var digest = 0
  for angle in 0..full_turn {
    (cos, sin) = direction(angle)
    radians = (F64(angle) / 1000.0).to_radians()
    expect (F64(cos) - radians.cos() * F64(one)).abs() < 2.0
    expect (F64(sin) - radians.sin() * F64(one)).abs() < 2.0
    digest = (digest * 31 + cos * 7 + sin).floor_mod(1_000_000_007)
  }

  expect digest == 667_465_966
}
