// Whole numbers as bits, packed highest bit first into the symbols of a code.
//
//   below(n)    one of 0..n, in truncated binary. It takes no bits when n is 1
//   natural(k)  0 or more, in the exponential Golomb code of order k
//   signed(k)   0, -1, 1, -2, 2… as the naturals 0, 1, 2, 3, 4…

import ./grammar
import ./spelling
import ./typing { Symbol }

pub const symbol_bits = 5
pub const max_order = 15
const max_value = 1 << 32
const max_width = 48

pub type Order = Int where 0 <= it <= max_order
pub type Natural = Int where 0 <= it <= max_value
pub type Signed = Int where -max_value / 2 <= it <= max_value / 2
type Width = Int where 0 <= it <= max_width

// The bits end too soon, or describe something impossible.
pub data Malformed {}

Malformed is Shown {
  fn text(self) -> Text { "the code doesn't describe a show" }
}

// The same functions write a description and price it, so that a price is never out of date.
pub trait Sink {
  // The bits so far, or none if it doesn't keep them.
  spec written(self) -> [Bool]?

  put(edit self, value: Size, width: Width)
    claim @written() == followed_by(old @written(), spelling.unsigned(value, width))
}

pub spec fn followed_by(written: [Bool]?, more: [Bool]) -> [Bool]? { (try written) + more }

pub data Counter { bits: Int = 0 }

pub Counter is Sink {
  spec fn written(self) -> [Bool]? { none }

  fn put(edit self, _value: Size, width: Width) { @bits += width }
}

pub type Writer { pub readonly symbols: List<Symbol>, spare_bits: Int }
  where 0 <= spare_bits < symbol_bits
  claim @spare_bits == 0
    or (@symbols.size > 0 and @symbols[@symbols.size - 1] % (1 << @spare_bits) == 0)

pub fn Writer.new() -> Writer {
  claim result.bits().size == 0

  Writer { symbols: [], spare_bits: 0 }
}

pub Writer is Sink {
  spec fn written(self) -> [Bool]? { @bits() }

  fn put(edit self, value: Size, width: Width) {
    for place in reverse 0..width {
      invariant @bits() == old @bits() + spelling.unsigned(value >> place, width - place)

      prove (value >> place) / 2 == value >> (place + 1)
      @put_bit(u8((value >> place) & 1))
    }
  }
}

pub spec fn Writer.bits(self) -> [Bool] {
  opaque

  grammar.bits_of(@symbols)[..max(0, @symbols.size * symbol_bits - @spare_bits)]
}

inline fn Writer.put_bit(edit self, bit: u8) {
  require bit <= 1
  claim @bits() == old @bits() + [bit == 1]

  if @spare_bits == 0 { @symbols.push(0) }
  @spare_bits = (@spare_bits + symbol_bits - 1) % symbol_bits
  proof setting_a_spare_bit(@symbols[@symbols.size - 1], @spare_bits, bit)
  @symbols[@symbols.size - 1] |= bit << @spare_bits
}

proof fn setting_a_spare_bit(symbol: Symbol, place: Int, bit: u8) {
  require 0 <= place < 5, bit <= 1, symbol % (2 << place) == 0

  spec after = symbol | (bit <<% place)
  claim after < 32 and after % (1 << place) == 0 and grammar.bit_of(after, place) == (bit == 1)
  claim every other in 0..5 {
    other == place or grammar.bit_of(after, other) == grammar.bit_of(symbol, other)
  }
}

// The symbols hold the bits that were written, and then only padding.
pub proof fn symbols_hold_the_bits(out: Writer) {
  claim spelling.holds(grammar.bits_of(out.symbols), 0, out.bits())
  claim grammar.is_end(grammar.bits_of(out.symbols), out.bits().size)

  bits = grammar.bits_of(out.symbols)
  prove every at in out.bits().size..bits.size { not bits[at] }
  prove every width in 0..=out.spare_bits { grammar.unsigned(bits, out.bits().size, width) == 0 }
}

// Returns how many bits `write` writes.
pub fn count(write: fn(edit Counter)) -> Int {
  var counter = Counter {}
  write(edit counter)
  counter.bits
}

pub fn put_flag<S: Sink>(edit out: S, flag: Bool) {
  claim out.written() == followed_by(old out.written(), [flag])

  out.put(Int(flag), 1)
}

pub fn put_below<S: Sink>(edit out: S, value: Natural, bound: Natural) {
  require value < bound
  claim out.written() == followed_by(old out.written(), spelling.below(value, bound))

  (width, short) = short_codes(bound)
  if value < short { out.put(value, width) } else { out.put(value + short, width + 1) }
}

// Returns the width of the shorter codes for numbers below `bound`, and how many numbers have one.
fn short_codes(bound: Natural) -> (Width, Int) {
  require bound >= 1
  claim result.0 == bound.bit_width() - 1
  claim result.0 <= 32 and 1 << result.0 <= bound and result.1 == (2 << result.0) - bound

  width = bound.bit_width() - 1
  (width, (2 << width) - bound)
}

pub fn put_natural<S: Sink>(edit out: S, value: Natural, order: Order) {
  claim out.written() == followed_by(old out.written(), spelling.natural(value, order))

  biased = value + (1 << order)
  out.put(0, biased.bit_width() - 1 - order)
  out.put(biased, biased.bit_width())
}

pub fn put_signed<S: Sink>(edit out: S, value: Signed, order: Order) {
  claim out.written() == followed_by(old out.written(), spelling.signed(value, order))

  put_natural(edit out, if value < 0 { -2 * value - 1 } else { 2 * value }, order)
}

pub type Reader { pub readonly symbols: [Symbol], pub readonly position: Size }
  where position <= symbols.size * symbol_bits

pub fn Reader.new(symbols: [Symbol]) -> Reader { Reader { symbols, position: 0 } }

pub spec fn Reader.bits(self) -> [Bool] { grammar.bits_of(@symbols) }

pub fn Reader.flag(edit self) -> Bool {
  spec expected = grammar.flag(old @bits(), old @position)
  claim if succeeds {
    expected == result and @position == old @position + 1
  } else {
    expected is none
  }

  symbol = @symbols.get(@position / symbol_bits) else fail Malformed {}
  place = symbol_bits - 1 - @position % symbol_bits
  @position += 1
  (symbol >> place) & 1 == 1
}

fn Reader.unsigned(edit self, width: Width) -> Size {
  spec expected = grammar.unsigned(old @bits(), old @position, width)
  claim if succeeds { result < 1 << width }
  claim if succeeds {
    expected == result and @position == old @position + width
  } else {
    expected is none
  }

  var value: Size = 0
  for done in 0..width {
    invariant value < 1 << done
    invariant @position == old @position + done
      and grammar.unsigned(@bits(), old @position, done) == value

    value = 2 * value + Int(@flag())
  }

  value
}

pub fn Reader.below(edit self, bound: Natural) -> Natural {
  require bound >= 1
  spec expected = grammar.below(old @bits(), old @position, bound)
  claim if succeeds { result < bound }
  claim if succeeds { @has_read(expected, result) } else { expected is none }

  (width, short) = short_codes(bound)
  value = @unsigned(width)
  if value < short { value } else { 2 * value + Int(@flag()) - short }
}

// Fails if the number is above `most`.
pub fn Reader.natural(edit self, order: Order, most: Natural) -> Natural {
  spec expected = grammar.natural(old @bits(), old @position, order, most)
  claim if succeeds { result <= most }
  claim if succeeds { @has_read(expected, result) } else { expected is none }

  var width: Width = order
  while not @flag() {
    invariant width >= order and @position == old @position + width - order
    invariant if grammar.zeros(@bits(), @position) is some(more) {
      grammar.zeros(@bits(), old @position) == width - order + more
    } else {
      grammar.zeros(@bits(), old @position) is none
    }

    if width == max_width { fail Malformed {} }
    width += 1
  }

  value = (1 << width) + @unsigned(width) - (1 << order)
  if value > most { fail Malformed {} }
  value
}

// Fails if the number is further from zero than `most`.
pub fn Reader.signed(edit self, order: Order, most: Natural) -> Signed {
  require most <= max_value / 2
  spec expected = grammar.signed(old @bits(), old @position, order, most)
  claim if succeeds { -most <= result <= most }
  claim if succeeds { @has_read(expected, result) } else { expected is none }

  folded = @natural(order, 2 * most)
  if folded % 2 == 1 { -(folded + 1) / 2 } else { folded / 2 }
}

// Fails unless all that's left is the zeros that fill the last symbol.
pub fn Reader.finish(edit self) {
  claim succeeds == grammar.is_end(@bits(), old @position)

  left = @symbols.size * symbol_bits - @position
  if left >= symbol_bits or @unsigned(left) != 0 { fail Malformed {} }
}

pub spec fn Reader.has_read(self, expected: grammar.Field?, value: Int) -> Bool {
  expected is some(field) and field.value == value and field.end == @position
}
