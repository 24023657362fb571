// The bits that the writer puts for each part of a code, and proofs that the grammar reads them
// back. None of this runs.
import ./grammar { Field }

pub spec fn holds(bits: [Bool], at: Int, part: [Bool]) -> Bool {
  0 <= at and at + part.size <= bits.size and every i in 0..part.size { bits[at + i] == part[i] }
}

pub proof fn holds_each(bits: [Bool], at: Int, first: [Bool], second: [Bool]) {
  require holds(bits, at, first + second)
  claim holds(bits, at, first) and holds(bits, at + first.size, second)

  prove every i in 0..first.size { (first + second)[i] == first[i] }
  prove every i in 0..second.size { (first + second)[first.size + i] == second[i] }
}

pub spec fn unsigned(value: Int, width: Int) -> [Bool] {
  claim result.size == max(width, 0)
  decreases width

  if width <= 0 { [] } else { unsigned(value / 2, width - 1) + [value % 2 == 1] }
}

proof fn unsigned_reads_back(bits: [Bool], at: Int, value: Int, width: Int) {
  require 0 <= width <= 48, 0 <= value < 1 << width, holds(bits, at, unsigned(value, width))
  claim grammar.unsigned(bits, at, width) == value
  decreases width

  if width > 0 {
    holds_each(bits, at, unsigned(value / 2, width - 1), [value % 2 == 1])
    unsigned_reads_back(bits, at, value / 2, width - 1)
  }
}

pub spec fn below(value: Int, bound: Int) -> [Bool] {
  opaque

  if not 1 <= bound <= 1 << 32 { return [] }
  width = bound.bit_width() - 1
  short = (2 << width) - bound
  if value < short { unsigned(value, width) } else { unsigned(value + short, width + 1) }
}

pub proof fn below_reads_back(bits: [Bool], at: Int, value: Int, bound: Int) {
  require 0 <= value < bound <= 1 << 32, holds(bits, at, below(value, bound))
  claim grammar.below(bits, at, bound) == Field { value, end: at + below(value, bound).size }

  width = bound.bit_width() - 1
  short = (2 << width) - bound
  prove 1 << width <= bound < 2 << width
  if value < short {
    unsigned_reads_back(bits, at, value, width)
  } else {
    unsigned_reads_back(bits, at, value + short, width + 1)
  }
}

pub spec fn natural(value: Int, order: Int) -> [Bool] {
  opaque

  if not (0 <= value <= 1 << 32 and 0 <= order <= 15) { return [] }
  biased = value + (1 << order)
  unsigned(0, biased.bit_width() - 1 - order) + unsigned(biased, biased.bit_width())
}

pub proof fn natural_reads_back(bits: [Bool], at: Int, value: Int, order: Int, most: Int) {
  require 0 <= value <= most <= 1 << 32, 0 <= order <= 15, holds(bits, at, natural(value, order))
  claim grammar.natural(bits, at, order, most)
    == Field { value, end: at + natural(value, order).size }

  biased = value + (1 << order)
  width = biased.bit_width() - 1
  extra = width - order
  prove order <= width <= 33 and 1 << width <= biased < 2 << width
  holds_each(bits, at, unsigned(0, extra), unsigned(biased, width + 1))
  leading_one(biased, width)
  holds_each(bits, at + extra, [true], unsigned(biased - (1 << width), width))
  zero_has_no_ones(extra)
  prove every i in at..at + extra { bits[i] == unsigned(0, extra)[i - at] }
  zeros_read_back(bits, at, extra)
  unsigned_reads_back(bits, at + extra + 1, biased - (1 << width), width)
}

proof fn leading_one(value: Int, width: Int) {
  require 0 <= width <= 48, 1 << width <= value < 2 << width
  claim unsigned(value, width + 1) == [true] + unsigned(value - (1 << width), width)

  if width > 0 {
    prove 1 << width == 2 * (1 << (width - 1))
    leading_one(value / 2, width - 1)
  }
}

proof fn zero_has_no_ones(width: Int) {
  claim every bit in unsigned(0, width) { not bit }
}

proof fn zeros_read_back(bits: [Bool], at: Int, count: Int) {
  require 0 <= at,
    0 <= count < bits.size - at,
    bits[at + count],
    every i in at..at + count { not bits[i] }
  claim grammar.zeros(bits, at) == count

  if count > 0 { zeros_read_back(bits, at + 1, count - 1) }
}

pub spec fn signed(value: Int, order: Int) -> [Bool] {
  natural(if value < 0 { -2 * value - 1 } else { 2 * value }, order)
}

pub proof fn signed_reads_back(bits: [Bool], at: Int, value: Int, order: Int, most: Int) {
  require -most <= value <= most <= 1 << 31, 0 <= order <= 15, holds(bits, at, signed(value, order))
  claim grammar.signed(bits, at, order, most)
    == Field { value, end: at + signed(value, order).size }

  natural_reads_back(bits, at, if value < 0 { -2 * value - 1 } else { 2 * value }, order, 2 * most)
}
