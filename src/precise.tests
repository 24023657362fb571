import ./staging { usual }

// The sheet has dancer 1 at the origin and dancer 2 at `meant`, who's given (x, y).
fn accepts(meant: Str, x: Int, y: Int, rules: Rules = usual) -> Bool {
  written = sheet.parse("formation,dancer,x,y\n1,1,0,0\n1,2,{meant}\n")
  accept(rules, written, staging.show_of([[Mark { x: 0, y: 0 }, Mark { x, y }]]))
}

test "the tolerance is used to its very edge, however fine the sheet is" {
  expect accepts("2.06,0.08", 2000, 0)
  expect accepts("2.099999999,0", 2000, 0)
  expect not accepts("2.100000001,0", 2000, 0)
}

test "with no tolerance, only the nearest millimetre will do" {
  expect accepts("2.0004,0", 2000, 0, Rules { ..usual, tolerance: 0 })
  expect not accepts("2.0004,0", 2001, 0, Rules { ..usual, tolerance: 0 })
}

test "only the nearest millimetre will do for a named dancer" {
  expect accepts("2.0004,0", 2000, 0, staging.with_named([2]))
  expect not accepts("2.0004,0", 2001, 0, staging.with_named([2]))
  expect accepts("2.0004,0", 2100, 0, staging.with_named([1]))
}

test "a pair that has its spacing keeps it, unless both have their nearest millimetre" {
  expect accepts("0.5,0", 500, 0) and not accepts("0.5,0", 499, 0)
  expect accepts("0.499999999,0", 499, 0)
  expect accepts("0.3534,0.3538", 353, 354) and not accepts("0.3534,0.3538", 354, 353)
}

test "a closer pair may lose 0.01 m, and not a nanometre more" {
  expect accepts("0.41,0", 400, 0) and not accepts("0.410000001,0", 400, 0)
  expect accepts("0.01,0", 0, 0) and not accepts("0.010000001,0", 0, 0)

  widest = Rules { tolerance: 1_000_000, spacing: 1_000_000 }
  expect accepts("999.999,0", 999_989, 0, widest)
  expect not accepts("999.999000001,0", each(999_989, 0), 0, widest)
}
