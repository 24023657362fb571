// The format again, as a grammar for the proofs. None of this runs. Each function reads one part of
// a code from position `at`, and returns none if the bits end too soon or break a limit.
// For rows, arcs, copies and rosters it only says how many bits they take, and not what they mean.
import ./show { Mark, Show }
import ./typing { Symbol }

part lemmas/grammar

pub spec data Field { value: Int, end: Int }

pub spec fn bits_of(symbols: [Symbol]) -> [Bool] {
  opaque

  claim result.size == 5 * symbols.size
  claim every at in 0..result.size { result[at] == bit_of(symbols[at / 5], 4 - at % 5) }

  range_list(0, 5 * symbols.size).map(at => bit_of(symbols.get(at / 5) else 0, 4 - at % 5))
}

pub spec fn bit_of(symbol: Symbol, place: Int) -> Bool {
  0 <= place < 5 and (symbol >> place) & 1 == 1
}

pub spec fn flag(bits: [Bool], at: Int) -> Bool? { bits.get(at) }

pub spec fn unsigned(bits: [Bool], at: Int, width: Int) -> Int? {
  claim (result is not none) == (0 <= at and 0 <= width and at + width <= bits.size)
  claim if result is some(value) { 0 <= value < 1 << width }
  decreases width

  if not (0 <= at and 0 <= width and at + width <= bits.size) { return none }
  if width == 0 {
    0
  } else {
    2 * (try unsigned(bits, at, width - 1)) + Int(bits[at + width - 1])
  }
}

pub spec fn below(bits: [Bool], at: Int, bound: Int) -> Field? {
  opaque

  claim if result is some(field) { 0 <= field.value < bound }

  if not 1 <= bound <= 1 << 32 { return none }
  width = bound.bit_width() - 1
  short = (2 << width) - bound
  value = try unsigned(bits, at, width)
  if value < short { return Field { value, end: at + width } }
  Field { value: 2 * value + Int(try flag(bits, at + width)) - short, end: at + width + 1 }
}

// Returns how many zeros come before the next one.
pub spec fn zeros(bits: [Bool], at: Int) -> Int? {
  claim if result is some(count) { 0 <= count and at + count < bits.size }
  decreases bits.size - at

  if try flag(bits, at) { 0 } else { 1 + (try zeros(bits, at + 1)) }
}

pub spec fn natural(bits: [Bool], at: Int, order: Int, most: Int) -> Field? {
  opaque

  claim if result is some(field) { 0 <= field.value <= most }

  extra = try zeros(bits, at)
  if order < 0 or order + extra > 48 { return none }
  value =
    (1 << (order + extra)) - (1 << order) + (try unsigned(bits, at + extra + 1, order + extra))
  if value > most { none } else { Field { value, end: at + 2 * extra + 1 + order } }
}

pub spec fn signed(bits: [Bool], at: Int, order: Int, most: Int) -> Field? {
  opaque

  claim if result is some(field) { -most <= field.value <= most }

  folded = try natural(bits, at, order, 2 * most)
  value = if folded.value % 2 == 1 { -(folded.value + 1) / 2 } else { folded.value / 2 }
  Field { value, end: folded.end }
}

// All that's left is the zeros that fill the last symbol.
pub spec fn is_end(bits: [Bool], at: Int) -> Bool {
  bits.size - at < 5 and unsigned(bits, at, bits.size - at) == 0
}

pub spec data Series { values: List<Int>, end: Int }

pub spec fn preceded(first: [Int], rest: Series?) -> Series? {
  series = try rest
  Series { values: first + series.values, end: series.end }
}

// The numbers of the dancers, or of the formations.
pub spec fn numbers(bits: [Bool], at: Int, most: Int) -> Series? {
  opaque

  count = try natural(bits, at, 4, most - 1)
  number_runs(bits, count.end, count.value + 1, 0)
}

pub spec fn number_runs(bits: [Bool], at: Int, left: Int, next: Int) -> Series? {
  decreases left

  if left <= 0 { return Series { values: [], end: at } }
  skip = try natural(bits, at, 1, 999_999_999)
  more = if try flag(bits, skip.end) {
    Field { value: left - 1, end: skip.end + 1 }
  } else {
    try natural(bits, skip.end + 1, 2, left - 1)
  }

  (first, length) = (next + skip.value, more.value + 1)
  if first + length - 1 > 999_999_999 { return none }
  preceded(
    range_list(first, first + length),
    number_runs(bits, more.end, left - length, first + length + 1),
  )
}

pub spec fn column(bits: [Bool], at: Int, count: Int) -> Series? {
  opaque

  if count == 1 {
    only = try signed(bits, at, 6, 1 << 26)
    return Series { values: [only.value], end: only.end }
  }

  first = try signed(bits, at + 1, 6, 1 << 26)
  if try flag(bits, at) {
    spread = try natural(bits, first.end, 6, (1 << 26) - first.value)
    return scatter(bits, spread.end, count, first.value, spread.value)
  }

  order = try natural(bits, first.end, 2, 15)
  preceded([first.value], trail(bits, order.end, count - 1, first.value, order.value))
}

pub spec fn scatter(bits: [Bool], at: Int, left: Int, least: Int, spread: Int) -> Series? {
  decreases left

  if left <= 0 { return Series { values: [], end: at } }
  place = try below(bits, at, spread + 1)
  preceded([least + place.value], scatter(bits, place.end, left - 1, least, spread))
}

pub spec fn trail(bits: [Bool], at: Int, left: Int, previous: Int, order: Int) -> Series? {
  decreases left

  if left <= 0 { return Series { values: [], end: at } }
  step = try signed(bits, at, order, 1 << 27)
  value = previous + step.value
  if not -(1 << 26) <= value <= 1 << 26 { return none }
  preceded([value], trail(bits, step.end, left - 1, value, order))
}

// A roster's value is how many it picks.
pub spec fn roster(bits: [Bool], at: Int, pool: Int) -> Field? {
  opaque

  style = try below(bits, at, 4)
  match style.value {
    0 => Field { value: pool, end: style.end }
    1 => pick_runs(bits, style.end, pool, 0)
    2 => ascending_picks(bits, style.end, pool)
    else => listed_picks(bits, style.end, pool)
  }
}

pub spec fn pick_runs(bits: [Bool], at: Int, pool: Int, picked: Int) -> Field? {
  decreases pool - picked

  start = try below(bits, at, pool)
  more = try below(bits, start.end, pool - picked)
  end = if more.value > 0 { (try signed(bits, more.end, 0, pool)).end } else { more.end }
  total = picked + more.value + 1
  if total >= pool { return Field { value: total, end } }
  if try flag(bits, end) {
    pick_runs(bits, end + 1, pool, total)
  } else {
    Field { value: total, end: end + 1 }
  }
}

pub spec fn ascending_picks(bits: [Bool], at: Int, pool: Int) -> Field? {
  if not 1 <= pool <= 5000 { return none }
  more = try below(bits, at, pool)
  count = more.value + 1
  Field {
    value: count,
    end: try skips(bits, more.end, count, (pool / count / 3).bit_width(), pool),
  }
}

pub spec fn listed_picks(bits: [Bool], at: Int, pool: Int) -> Field? {
  more = try below(bits, at, pool)
  Field { value: more.value + 1, end: try ranks(bits, more.end, more.value + 1, pool) }
}

// These return only where the part ends.

pub spec fn skips(bits: [Bool], at: Int, left: Int, order: Int, most: Int) -> Int? {
  decreases left

  if left <= 0 {
    at
  } else {
    skips(bits, (try natural(bits, at, order, most)).end, left - 1, order, most)
  }
}

pub spec fn ranks(bits: [Bool], at: Int, left: Int, pool: Int) -> Int? {
  decreases left

  if left <= 0 {
    at
  } else {
    ranks(bits, (try below(bits, at, pool)).end, left - 1, pool - 1)
  }
}

pub spec fn grid(bits: [Bool], at: Int) -> Field? {
  opaque

  claim if result is some(field) { 1 <= field.value <= 1000 }

  place = try below(bits, at, 12)
  Field { value: [1000, 500, 250, 200, 100, 50, 25, 20, 10, 5, 2, 1][place.value], end: place.end }
}

pub spec fn angle_unit(bits: [Bool], at: Int) -> Field? {
  opaque

  claim if result is some(field) { 1 <= field.value <= 90_000 }

  place = try below(bits, at, 8)
  Field { value: [90_000, 15_000, 5000, 1000, 250, 50, 10, 1][place.value], end: place.end }
}

pub spec fn length(bits: [Bool], at: Int, unit: Int) -> Int? {
  opaque

  if not 1 <= unit <= 1000 { return none }
  if not try flag(bits, at) { return at + 1 }
  (try signed(bits, at + 1, (8000 / unit).bit_width(), 8_000_000 / unit)).end
}

pub spec fn point(bits: [Bool], at: Int, unit: Int) -> Int? {
  length(bits, try length(bits, at, unit), unit)
}

pub spec fn row(bits: [Bool], at: Int) -> Int? {
  opaque

  unit = try grid(bits, at)
  point(bits, try point(bits, unit.end, unit.value), unit.value)
}

pub spec fn arc(bits: [Bool], at: Int) -> Int? {
  opaque

  unit = try grid(bits, at)
  center_end = try point(bits, unit.end, unit.value)
  radius = try natural(bits, center_end, (8000 / unit.value).bit_width(), 8_000_000 / unit.value)
  step = try angle_unit(bits, radius.end)
  start = try below(bits, step.end, 360_000 / step.value)
  (try below(bits, start.end, 720_000 / step.value + 1)).end
}

pub spec fn gaps(bits: [Bool], at: Int, members: Int) -> Int? {
  opaque

  if try flag(bits, at) { at + 1 } else { (try column(bits, at + 1, members - 1)).end }
}

pub spec fn sources(bits: [Bool], at: Int, cast: Int) -> Int? {
  opaque

  style = try below(bits, at, 4)
  match style.value {
    0 => style.end
    1 | 2 => (try below(bits, style.end, cast)).end
    else => (try roster(bits, style.end, cast)).end
  }
}

pub spec fn turn(bits: [Bool], at: Int) -> Int? {
  opaque

  step = try angle_unit(bits, at)
  (try below(bits, step.end, 360_000 / step.value)).end
}

pub spec fn scale(bits: [Bool], at: Int) -> Int? {
  opaque

  unit = try grid(bits, at)
  (try natural(bits, unit.end, (1000 / unit.value).bit_width(), 16_000 / unit.value)).end
}

pub spec fn transform(bits: [Bool], at: Int) -> Int? {
  opaque

  turn_end = if try flag(bits, at + 1) { try turn(bits, at + 2) } else { at + 2 }
  scale_end = if try flag(bits, turn_end) { try scale(bits, turn_end + 1) } else { turn_end + 1 }
  unit = try grid(bits, scale_end)
  point(bits, unit.end, unit.value)
}

pub spec fn original(bits: [Bool], at: Int, cast: Int, before: Int) -> Int? {
  opaque

  transform(bits, try sources(bits, (try natural(bits, at, 1, before)).end, cast))
}

pub spec fn stragglers(bits: [Bool], at: Int, members: Int) -> Int? {
  opaque

  xs = try column(bits, (try grid(bits, at)).end, members)
  (try column(bits, xs.end, members)).end
}

pub spec fn shape(bits: [Bool], at: Int, members: Int, cast: Int, before: Int) -> Int? {
  opaque

  kind = try below(bits, at, 4)
  match kind.value {
    0 => stragglers(bits, kind.end, members)
    1 => gaps(bits, try row(bits, kind.end), members)
    2 => gaps(bits, try arc(bits, kind.end), members)
    else => original(bits, kind.end, cast, before)
  }
}

// `before` is how many formations came before this one.
pub spec fn groups(bits: [Bool], at: Int, waiting: Int, cast: Int, before: Int) -> Int? {
  decreases waiting

  if waiting <= 0 { return at }
  members = try roster(bits, at, waiting)
  if members.value < 1 { return none }
  groups(
    bits,
    try shape(bits, members.end, members.value, cast, before),
    waiting - members.value,
    cast,
    before,
  )
}

pub spec fn formations(bits: [Bool], at: Int, count: Int, cast: Int) -> Int? {
  decreases count

  if count <= 0 {
    at
  } else {
    groups(bits, try formations(bits, at, count - 1, cast), cast, cast, count - 1)
  }
}

spec fn show_end(bits: [Bool]) -> Int? {
  cast = try numbers(bits, 0, 5000)
  program = try numbers(bits, cast.end, 1000)
  formations(bits, program.end, program.values.size, cast.values.size)
}

// The symbols hold one whole show, and nothing more.
pub spec fn is_code(symbols: [Symbol]) -> Bool {
  show_end(bits_of(symbols)) is some(end) and is_end(bits_of(symbols), end)
}

// A formation of an exact code: one group of everyone, as stragglers on the finest grid.
pub spec data Listing { xs: List<Int>, ys: List<Int>, end: Int }

pub spec fn listing(bits: [Bool], at: Int, cast: Int) -> Listing? {
  opaque

  style = try below(bits, at, 4)
  kind = try below(bits, style.end, 4)
  if style.value != 0 or kind.value != 0 { return none }
  exact_marks(bits, kind.end, cast)
}

pub spec fn exact_marks(bits: [Bool], at: Int, members: Int) -> Listing? {
  opaque

  unit = try grid(bits, at)
  xs = try column(bits, unit.end, members)
  ys = try column(bits, xs.end, members)
  if unit.value != 1 or not is_on_the_floor(xs.values) or not is_on_the_floor(ys.values) {
    return none
  }

  Listing { xs: xs.values, ys: ys.values, end: ys.end }
}

spec fn is_on_the_floor(values: [Int]) -> Bool {
  every value in values { -1_000_000 <= value <= 1_000_000 }
}

pub spec fn Listing.is_of(self, marks: [Mark]) -> Bool {
  @xs.size == marks.size
    and @ys.size == marks.size
    and every at, mark in marks { mark.x == @xs[at] and mark.y == @ys[at] }
}

// Returns where the first `count` formations end, if they're all listings.
pub spec fn listings(bits: [Bool], at: Int, count: Int, cast: Int) -> Int? {
  decreases count

  if count <= 0 {
    at
  } else {
    (try listing(bits, try listings(bits, at, count - 1, cast), cast)).end
  }
}

// Whether formation `f` is a listing of these marks, in the listings that start at `at`.
pub spec fn lists(bits: [Bool], at: Int, f: Int, cast: Int, marks: [Mark]) -> Bool {
  listings(bits, at, f, cast) is some(start)
    and listing(bits, start, cast) is some(found)
    and found.is_of(marks)
}

pub spec data ExactCode { dancers: List<Int>, formations: List<Int>, listings_start: Int }

pub spec fn exact_code(bits: [Bool]) -> ExactCode? {
  opaque

  cast = try numbers(bits, 0, 5000)
  program = try numbers(bits, cast.end, 1000)
  if not is_end(bits, try listings(bits, program.end, program.values.size, cast.values.size)) {
    return none
  }

  ExactCode { dancers: cast.values, formations: program.values, listings_start: program.end }
}

pub spec fn is_exact_code_of(bits: [Bool], routine: Show) -> Bool {
  exact_code(bits) is some(exact)
    and exact.dancers == routine.dancers
    and exact.formations == routine.formations
    and every f, marks in routine.marks {
      lists(bits, exact.listings_start, f, routine.dancers.size, marks)
    }
}
