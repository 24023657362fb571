// The format again, as a grammar for the proofs. None of this runs. Each function reads one part of
// a code from position `at`, and returns none if the bits end too soon or break a limit.
import ./typing { Symbol }

part lemmas/grammar

pub spec data Field { value: Int, end: Int }

pub spec fn bits_of(symbols: [Symbol]) -> [Bool] {
  opaque

  claim result.size == 5 * symbols.size
  claim every at in 0..result.size { result[at] == bit_of(symbols[at / 5], 4 - at % 5) }

  range_list(0, 5 * symbols.size).map(at => bit_of(symbols.get(at / 5) else 0, 4 - at % 5))
}

pub spec fn bit_of(symbol: Symbol, place: Int) -> Bool {
  0 <= place < 5 and (symbol >> place) & 1 == 1
}

pub spec fn flag(bits: [Bool], at: Int) -> Bool? { bits.get(at) }

pub spec fn unsigned(bits: [Bool], at: Int, width: Int) -> Int? {
  claim (result is not none) == (0 <= at and 0 <= width and at + width <= bits.size)
  claim if result is some(value) { value >= 0 }
  decreases width

  if not (0 <= at and 0 <= width and at + width <= bits.size) { return none }
  if width == 0 {
    0
  } else {
    2 * (try unsigned(bits, at, width - 1)) + Int(bits[at + width - 1])
  }
}

pub spec fn below(bits: [Bool], at: Int, bound: Int) -> Field? {
  opaque

  if not 1 <= bound <= 1 << 32 { return none }
  width = bound.bit_width() - 1
  short = (2 << width) - bound
  value = try unsigned(bits, at, width)
  if value < short { return Field { value, end: at + width } }
  Field { value: 2 * value + Int(try flag(bits, at + width)) - short, end: at + width + 1 }
}

// Returns how many zeros come before the next one.
pub spec fn zeros(bits: [Bool], at: Int) -> Int? {
  claim if result is some(count) { 0 <= count and at + count < bits.size }
  decreases bits.size - at

  if try flag(bits, at) { 0 } else { 1 + (try zeros(bits, at + 1)) }
}

pub spec fn natural(bits: [Bool], at: Int, order: Int, most: Int) -> Field? {
  opaque

  claim if result is some(field) { 0 <= field.value <= most }

  extra = try zeros(bits, at)
  if order < 0 or order + extra > 48 { return none }
  value =
    (1 << (order + extra)) - (1 << order) + (try unsigned(bits, at + extra + 1, order + extra))
  if value > most { none } else { Field { value, end: at + 2 * extra + 1 + order } }
}

pub spec fn signed(bits: [Bool], at: Int, order: Int, most: Int) -> Field? {
  opaque

  claim if result is some(field) { -most <= field.value <= most }

  folded = try natural(bits, at, order, 2 * most)
  value = if folded.value % 2 == 1 { -(folded.value + 1) / 2 } else { folded.value / 2 }
  Field { value, end: folded.end }
}

// All that's left is the zeros that fill the last symbol.
pub spec fn is_end(bits: [Bool], at: Int) -> Bool {
  bits.size - at < 5 and unsigned(bits, at, bits.size - at) == 0
}
