// The bits that the writer puts for each part of a code, and proofs that the grammar reads them
// back. None of this runs.
import ./grammar { Field, Series }
import ./show { Mark, Number, Show }

pub spec fn holds(bits: [Bool], at: Int, part: [Bool]) -> Bool {
  0 <= at and at + part.size <= bits.size and every i in 0..part.size { bits[at + i] == part[i] }
}

pub proof fn holds_each(bits: [Bool], at: Int, first: [Bool], second: [Bool]) {
  require holds(bits, at, first + second)
  claim holds(bits, at, first) and holds(bits, at + first.size, second)
}

pub spec fn unsigned(value: Int, width: Int) -> [Bool] {
  claim result.size == max(width, 0)
  decreases width

  if width <= 0 { [] } else { unsigned(value / 2, width - 1) + [value % 2 == 1] }
}

proof fn unsigned_reads_back(bits: [Bool], at: Int, value: Int, width: Int) {
  require 0 <= width <= 48, 0 <= value < 1 << width, holds(bits, at, unsigned(value, width))
  claim grammar.unsigned(bits, at, width) == value
  decreases width

  if width > 0 { unsigned_reads_back(bits, at, value / 2, width - 1) }
}

pub spec fn below(value: Int, bound: Int) -> [Bool] {
  opaque

  if not 1 <= bound <= 1 << 32 { return [] }
  width = bound.bit_width() - 1
  short = (2 << width) - bound
  if value < short { unsigned(value, width) } else { unsigned(value + short, width + 1) }
}

pub proof fn below_reads_back(bits: [Bool], at: Int, value: Int, bound: Int) {
  require 0 <= value < bound <= 1 << 32, holds(bits, at, below(value, bound))
  claim grammar.below(bits, at, bound) == Field { value, end: at + below(value, bound).size }

  width = bound.bit_width() - 1
  short = (2 << width) - bound
  if value < short {
    unsigned_reads_back(bits, at, value, width)
  } else {
    unsigned_reads_back(bits, at, value + short, width + 1)
  }
}

pub spec fn natural(value: Int, order: Int) -> [Bool] {
  opaque

  if not (0 <= value <= 1 << 32 and 0 <= order <= 15) { return [] }
  biased = value + (1 << order)
  unsigned(0, biased.bit_width() - 1 - order) + unsigned(biased, biased.bit_width())
}

pub proof fn natural_reads_back(bits: [Bool], at: Int, value: Int, order: Int, most: Int) {
  require 0 <= value <= most <= 1 << 32, 0 <= order <= 15, holds(bits, at, natural(value, order))
  claim grammar.natural(bits, at, order, most)
    == Field { value, end: at + natural(value, order).size }

  biased = value + (1 << order)
  width = biased.bit_width() - 1
  extra = width - order
  leading_one(biased, width)
  zero_has_no_ones(extra)
  zeros_read_back(bits, at, extra)
  unsigned_reads_back(bits, at + extra + 1, biased - (1 << width), width)
}

proof fn leading_one(value: Int, width: Int) {
  require 0 <= width <= 48, 1 << width <= value < 2 << width
  claim unsigned(value, width + 1) == [true] + unsigned(value - (1 << width), width)

  if width > 0 { leading_one(value / 2, width - 1) }
}

proof fn zero_has_no_ones(width: Int) {
  claim every bit in unsigned(0, width) { not bit }
}

proof fn zeros_read_back(bits: [Bool], at: Int, count: Int) {
  require 0 <= at,
    0 <= count < bits.size - at,
    bits[at + count],
    every i in at..at + count { not bits[i] }
  claim grammar.zeros(bits, at) == count

  if count > 0 { zeros_read_back(bits, at + 1, count - 1) }
}

pub spec fn signed(value: Int, order: Int) -> [Bool] {
  natural(if value < 0 { -2 * value - 1 } else { 2 * value }, order)
}

pub proof fn signed_reads_back(bits: [Bool], at: Int, value: Int, order: Int, most: Int) {
  require -most <= value <= most <= 1 << 31, 0 <= order <= 15, holds(bits, at, signed(value, order))
  claim grammar.signed(bits, at, order, most)
    == Field { value, end: at + signed(value, order).size }

  natural_reads_back(bits, at, if value < 0 { -2 * value - 1 } else { 2 * value }, order, 2 * most)
}

pub spec fn numbers(values: [Number]) -> [Bool] {
  natural(values.size - 1, 4) + number_runs(values, 0, 0)
}

// The runs from `start` on, of which the first can't begin below `next`.
pub spec fn number_runs(values: [Number], start: Int, next: Int) -> [Bool] {
  decreases values.size - start

  if not 0 <= start < values.size { return [] }
  end = run_end(values, start + 1)
  heading = natural(values[start] - next, 1) + [end == values.size]
  length = if end < values.size { natural(end - start - 1, 2) } else { [] }
  heading + length + number_runs(values, end, values[end - 1] + 2)
}

// Returns the first position from `at` on whose number doesn't follow the one before.
pub spec fn run_end(values: [Number], at: Int) -> Int {
  require 1 <= at <= values.size
  claim at <= result <= values.size
  claim every i in at..result { values[i] == values[at - 1] + 1 + i - at }
  claim result == values.size or values[result] != values[result - 1] + 1
  decreases values.size - at

  if at < values.size and values[at] == values[at - 1] + 1 { run_end(values, at + 1) } else { at }
}

pub proof fn numbers_read_back(bits: [Bool], at: Int, values: [Number], most: Int) {
  require 1 <= values.size <= most <= 5000, show.ascends(values), holds(bits, at, numbers(values))
  claim grammar.numbers(bits, at, most) == Series { values, end: at + numbers(values).size }

  count = natural(values.size - 1, 4)
  natural_reads_back(bits, at, values.size - 1, 4, most - 1)
  number_runs_read_back(bits, at + count.size, values, 0, 0)
}

proof fn number_runs_read_back(bits: [Bool], at: Int, values: [Number], start: Int, next: Int) {
  require 0 <= start <= values.size <= 5000,
    show.ascends(values),
    start == values.size or 0 <= next <= values[start]
  require holds(bits, at, number_runs(values, start, next))
  claim grammar.number_runs(bits, at, values.size - start, next)
    == Series { values: values[start..], end: at + number_runs(values, start, next).size }
  decreases values.size - start

  if start < values.size {
    end = run_end(values, start + 1)
    skip = natural(values[start] - next, 1)
    heading = skip + [end == values.size]
    length = if end < values.size { natural(end - start - 1, 2) } else { [] }

    // The skip, the length and the later runs each read back.
    natural_reads_back(bits, at, values[start] - next, 1, 999_999_999)
    if end < values.size {
      natural_reads_back(bits, at + heading.size, end - start - 1, 2, values.size - start - 1)
    }

    number_runs_read_back(bits, at + heading.size + length.size, values, end, values[end - 1] + 2)
  }
}

// A column of one value, or a scatter.
pub spec fn plain_column(values: [Int]) -> [Bool] {
  opaque

  if values.size == 1 { signed(values[0], 6) } else { [true] + scatter(values) }
}

pub spec fn scatter(values: [Int]) -> [Bool] {
  (least, greatest) = extremes(values)
  signed(least, 6) + natural(greatest - least, 6) + places(values, least, greatest - least)
}

pub spec fn extremes(values: [Int]) -> (Int, Int) {
  claim every value in values { result.0 <= value <= result.1 }
  claim values.size == 0 or (values.has(result.0) and values.has(result.1))

  last = values.last() else return (0, 0)
  if values.size == 1 { return (last, last) }
  (least, greatest) = extremes(values[..values.size - 1])
  (min(least, last), max(greatest, last))
}

pub spec fn places(values: [Int], least: Int, spread: Int) -> [Bool] {
  if values.size == 0 {
    []
  } else {
    below(values[0] - least, spread + 1) + places(values[1..], least, spread)
  }
}

pub proof fn plain_column_reads_back(bits: [Bool], at: Int, values: [Int]) {
  require values.size > 0, every value in values { -(1 << 26) <= value <= 1 << 26 }
  require holds(bits, at, plain_column(values))
  claim grammar.column(bits, at, values.size)
    == Series { values, end: at + plain_column(values).size }

  if values.size == 1 {
    signed_reads_back(bits, at, values[0], 6, 1 << 26)
  } else {
    (least, greatest) = extremes(values)
    (low, spread) = (signed(least, 6), natural(greatest - least, 6))

    // The least value, the spread and the places each read back.
    signed_reads_back(bits, at + 1, least, 6, 1 << 26)
    natural_reads_back(bits, at + 1 + low.size, greatest - least, 6, (1 << 26) - least)
    places_read_back(bits, at + 1 + low.size + spread.size, values, least, greatest - least)
  }
}

proof fn places_read_back(bits: [Bool], at: Int, values: [Int], least: Int, spread: Int) {
  require spread <= 1 << 27, every value in values { least <= value <= least + spread }
  require holds(bits, at, places(values, least, spread))
  claim grammar.scatter(bits, at, values.size, least, spread)
    == Series { values, end: at + places(values, least, spread).size }
  decreases values.size

  if values.size > 0 {
    first = below(values[0] - least, spread + 1)
    below_reads_back(bits, at, values[0] - least, spread + 1)
    places_read_back(bits, at + first.size, values[1..], least, spread)
  }
}

// The roster of everyone, the kind for stragglers, the finest grid, and the two columns.
pub spec fn listing(marks: [Mark]) -> [Bool] {
  opaque

  below(0, 4)
    + below(0, 4)
    + below(11, 12)
    + plain_column(marks.map(mark => Int(mark.x)))
    + plain_column(marks.map(mark => Int(mark.y)))
}

proof fn listing_reads_back(bits: [Bool], at: Int, marks: [Mark]) {
  require marks.size > 0, holds(bits, at, listing(marks))
  claim grammar.listing(bits, at, marks.size) is some(found)
    and found.is_of(marks)
    and found.end == at + listing(marks).size

  (first, grid) = (below(0, 4), below(11, 12))
  heading = first + first + grid
  (xs, ys) = (marks.map(mark => Int(mark.x)), marks.map(mark => Int(mark.y)))
  holds_each(bits, at, heading + plain_column(xs), plain_column(ys))
  holds_each(bits, at, heading, plain_column(xs))
  holds_each(bits, at, first + first, grid)
  holds_each(bits, at, first, first)
  below_reads_back(bits, at, 0, 4)
  below_reads_back(bits, at + first.size, 0, 4)
  below_reads_back(bits, at + 2 * first.size, 11, 12)
  plain_column_reads_back(bits, at + heading.size, xs)
  plain_column_reads_back(bits, at + heading.size + plain_column(xs).size, ys)
}

// The first `count` formations.
pub spec fn listings(formations: [List<Mark>], count: Int) -> [Bool] {
  decreases count

  if 0 < count <= formations.size {
    listings(formations, count - 1) + listing(formations[count - 1])
  } else {
    []
  }
}

proof fn listings_read_back(
  bits: [Bool],
  at: Int,
  formations: [List<Mark>],
  count: Int,
  cast: Int,
) {
  require 0 <= count <= formations.size, cast > 0, every marks in formations { marks.size == cast }
  require holds(bits, at, listings(formations, count))
  claim grammar.listings(bits, at, count, cast) == at + listings(formations, count).size
  claim every f in 0..count { grammar.lists(bits, at, f, cast, formations[f]) }
  decreases count

  if count > 0 {
    earlier = listings(formations, count - 1)
    listings_read_back(bits, at, formations, count - 1, cast)
    listing_reads_back(bits, at + earlier.size, formations[count - 1])
  }
}

pub spec fn exact_code(routine: Show) -> [Bool] {
  numbers(routine.dancers)
    + numbers(routine.formations)
    + listings(routine.marks, routine.marks.size)
}

pub proof fn exact_code_reads_back(bits: [Bool], routine: Show) {
  require show.is_valid(routine),
    holds(bits, 0, exact_code(routine)),
    grammar.is_end(bits, exact_code(routine).size)
  claim grammar.is_exact_code_of(bits, routine)

  (cast, program) = (numbers(routine.dancers), numbers(routine.formations))

  // The dancers, the formations and the listings each read back.
  numbers_read_back(bits, 0, routine.dancers, 5000)
  numbers_read_back(bits, cast.size, routine.formations, 1000)
  listings_read_back(
    bits,
    cast.size + program.size,
    routine.marks,
    routine.marks.size,
    routine.dancers.size,
  )
}
