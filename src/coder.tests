import ./bits
import ./show { Mark }
import ./staging { allowance_for, arc, checked_code, crowd, mirrored, moved, row, show_of, turned }

test "any marks get a code that keeps any rules" (
  first: Mark,
  more: List<Mark>,
  rules: Rules,
  is_rounded: Bool,
) {
  marks: List<Mark> = [first] + more
  _ = checked_code([marks, marks.reversed()], rules, is_rounded)
}

test "a crush gets a code" (seed: Int, tolerance: u8, spacing: u8, is_rounded: Bool) {
  _ = checked_code([crowd(30, 400, seed)], Rules { tolerance, spacing }, is_rounded)
}

test "dancers who are rounded to one mark get a code, however small the spacing" {
  marks = row(3, (123, 0), (each(0, 1), 0)) + row(2, (123, 0), (0, 11))
  _ = checked_code(
    [marks],
    Rules { tolerance: 100, spacing: each(0..14) },
    is_rounded: each(false, true),
  )
}

test "with no tolerance, every mark comes back exactly" {
  marks = crowd(40, 1_000_000)
  expect decode(checked_code([marks], Rules { tolerance: 0, spacing: 500 })).marks == [marks]
}

test "named dancers get their very marks, in figures, copies and a crush" (
  seed: Int,
  tolerance: u8,
  is_rounded: Bool,
  picks: List<u8>,
) {
  side = row(8, (300, 0), (505, 20)) + crowd(4, 600, seed)
  marks = staging.jittered(side + mirrored(side), 20, seed)
  rules = Rules { tolerance, spacing: 500 }
  _ = checked_code(
    [marks, moved(marks, 1000, 0), turned(marks, 30.0)],
    staging.with_named(picks.map(pick => pick % 24 + 1), rules),
    is_rounded,
  )
}

test "a proposal that rounds a named dancer's mark gives way to the exact code" {
  pair = row(2, (0, 0), (1030, 0))
  intended = show_of([pair])
  expect encode(intended, allowance_for(staging.with_named([2])), checked_code([pair]))
    == Encoding { code: exact_code(intended), gave_up: true }
}

test "a straggler isn't rounded into a neighbor's space" {
  // The nearest points of the grid, (0, 0) and (300, 300), are only 424 apart.
  pair: List<Mark> = [Mark { x: -40, y: -40 }, Mark { x: 340, y: 340 }]
  _ = checked_code([pair])
}

test "a code that's cut short anywhere is refused" {
  code = checked_code([crowd(20, 5000)])
  for size in 0..code.size { expect decode(code[..size]) fails }
}

// A row, an arc, stragglers and a mirror, and then a turned copy of them all.
fn patterned_code() -> Text {
  side = row(9, (1000, 0), (700, 300))
    + moved(arc(9, 3000.0, 0.0, 20.0), 5000, 6000)
    + moved(crowd(3, 2000), 4000, -5000)
  checked_code([side + mirrored(side), turned(side + mirrored(side), 35.0)])
}

test "no slip of one character in a patterned code gives any marks" {
  code = patterned_code()
  for at in 0..code.size {
    (before, right, after) = (code[..at], code[at..at + 1], code[at + 1..])
    expect decode(before + after) fails
    for wrong in "0123456789ABCDEFGHJKMNPQRSTUVWXYZ.".char_list() {
      expect decode("{before}{wrong}{right}{after}") fails
      if "{wrong}" != right { expect decode("{before}{wrong}{after}") fails }
    }
  }
}

test "a patterned code that's cut short is refused, even if its checksum happens to match" {
  code = patterned_code()
  for size in 0..code.size { expect decode(code[..size]) fails }

  symbols = typing.parse(code)
  for size in 0..symbols.size {
    expect decode(typing.spell(symbols[..size])) fails bits.Malformed {}
  }
}

test "the exact code gives back any marks" (first: Mark, more: List<Mark>, number: show.Number) {
  marks: List<Mark> = [first] + more
  intended = Show { ..show_of([marks, marks.reversed()]), formations: [number / 2, number / 2 + 2] }
  expect decode(exact_code(intended)) == intended
}

test "a proposal that's missing, damaged or breaks a rule gives way to the exact code" {
  pair = row(2, (0, 0), (500, 0))
  intended = show_of([pair])
  proposed: Text? = each(
    none,
    "",
    checked_code([pair])[1..],
    checked_code([pair.reversed()]),
    checked_code([moved(pair, 0, 200)]),
    exact_code(show_of([row(2, (0, 0), (499, 0))])),
    exact_code(Show { ..intended, dancers: [1, 3] }),
  )

  expect encode(intended, allowance_for(staging.usual), proposed)
    == Encoding { code: exact_code(intended), gave_up: true }
}

test "a proposal that lets a slip through is given up, even if it's the exact code" {
  exact = "NY3GZ0BKP0J9M01003MVTSHC5ZZW1F882D6FZY7WRZQK8003XXGM3V6"
  expect exact_code(decode(exact)) == exact

  code = each("JY3GG96NX569DF9N70FZ2M", exact)
  intended = decode(code)
  expect encode(intended, allowance_for(staging.usual), code)
    == Encoding { code: exact_code(intended), gave_up: true }
}

test "a proposed revision that's missing, damaged or unfair gives way to an exact one" {
  sent = row(2, (0, 0), (1000, 0))
  (held, written) = (show_of([sent]), staging.sheet_of([row(2, (50, 0), (2000, 0))]))
  fair = show_of([row(2, (0, 0), (2050, 0))])
  exact = typing.spell(revision.write_exact(held, fair))
  proposed: Text? = each(
    none,
    exact[1..],
    exact_code(fair),
    typing.spell(revision.write_exact(fair, fair)),
    typing.spell(revision.write_exact(held, held)),
    typing.spell(revision.write_exact(held, written.routine)),
  )

  expect encode_revision(written, staging.usual, held, proposed)
    == Encoding { code: exact, gave_up: true }
  expect encode_revision(written, staging.usual, held, exact)
    == Encoding { code: exact, gave_up: false }
}
