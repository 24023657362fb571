// Turns 5-bit symbols into text that survives being read out and typed in. The alphabet is
// Crockford's base 32, and the last four characters are a 20-bit CRC of the rest.

must not panic

part lemmas/typing

pub type Symbol = u8 where it < 32

pub type Typo = bad_character(Char) | failed_check

Typo is Shown {
  fn text(self) -> Text {
    match self {
      :bad_character(character) => "a code never has the character {character}"
      :failed_check => "the code is mistyped or incomplete"
    }
  }
}

const alphabet = "0123456789ABCDEFGHJKMNPQRSTVWXYZ"
const characters: List<Char> = alphabet.char_list()
const check_size = 4

type Register = u32 where it < 1 << 20

const polynomial: u32 = 0x1C1ACF

// This also stands for the format's version: a new format would start from another value, so that
// neither accepts the other's codes.
const first_register: Register = 0xDA9CE

pub fn spell(symbols: [Symbol]) -> Text {
  claim parse(result) == symbols

  var text = ""
  add_symbols(edit text, symbols)
  add_symbols(edit text, check_symbols(checksum(symbols)))
  text
}

fn add_symbols(edit text: Text, symbols: [Symbol]) {
  claim symbols_in(text) == symbols_in(old text) + symbols
    and is_legible(text) == is_legible(old text)

  for symbol in symbols {
    prove value_of(Int(characters[symbol])) == symbol and not is_separator(Int(characters[symbol]))

    add_character(edit text, characters[symbol])
  }
}

pub fn in_blocks(code: Str) -> Text {
  claim never panics
  claim symbols_in(result) == symbols_in(code) and is_legible(result) == is_legible(code)

  var text = ""
  spec points = utf8_chars(code)
  for at, character in code.char_list() {
    invariant symbols_in(text) == points[..at].flat_map(point => symbols_for(point))
    invariant is_legible(text)
      == every i in 0..at { is_separator(points[i]) or value_of(points[i]) is not none }

    prove points[at] == Int(character)
    if at > 0 and at % 5 == 0 { add_character(edit text, ' ') }
    add_character(edit text, character)
  }

  text
}

fn add_character(edit text: Text, character: Char) {
  claim utf8_chars(text) == utf8_chars(old text) + [Int(character)]

  text.push_char(character)
}

const message_size = 160

// A text message holds only 153 characters when it's one part of a longer one.
pub fn message_count(length: Size) -> Int {
  if length <= message_size { 1 } else { length.ceil_div(153) }
}

pub fn parse(text: Str) -> List<Symbol> {
  claim succeeds == (is_legible(text) and is_intact(symbols_in(text)))
  claim if succeeds {
    result == symbols_in(text)[..symbols_in(text).size - check_size]
  }

  strip_check(read_symbols(text))
}

// Ignores case, white space and hyphens, and reads O as 0, and I and L as 1.
pub fn read_symbols(text: Str) -> List<Symbol> {
  claim succeeds == is_legible(text)
  claim if succeeds { result == symbols_in(text) }

  var symbols = List<Symbol>()
  for character in text.char_list() {
    if character.is_space() or character == '-' { continue }
    symbols.push(to_symbol(character) else fail Typo.bad_character(character))
  }

  symbols
}

pub fn strip_check(symbols: [Symbol]) -> [Symbol] {
  if not passes_check(symbols) { fail Typo.failed_check }
  symbols[..symbols.size - check_size]
}

fn to_symbol(character: Char) -> Symbol? {
  claim result == value_of(Int(character))

  match character.upper_ascii() {
    'O' => 0
    'I' | 'L' => 1
    other => Symbol.of(try characters.find(other))
  }
}

pub fn passes_check(symbols: [Symbol]) -> Bool {
  claim result == is_intact(symbols)

  end = symbols.size - check_size
  end >= 0 and symbols[end..] == check_symbols(checksum(symbols[..end]))
}

// Says for each place, up to and including the end, whether the check could miss a symbol that's
// added or left out there. That takes a symbol which leaves the register as it was, so it's rare.
pub fn weak_spots(sent: [Symbol]) -> List<Bool> {
  claim result.size == sent.size + 1
  claim every at, is_weak in result { is_weak or not is_intact(sent) or notices_slips(sent, at) }

  var register = first_register, spots: List<Bool> = [can_stand_still(first_register)]
  for done, symbol in sent {
    invariant register == remainder(sent[..done]) and spots.size == done + 1
    invariant every at, is_weak in spots { is_weak == can_stand_still(remainder(sent[..at])) }

    register = absorb(register, symbol)
    spots.push(can_stand_still(register))
  }

  prove every at, is_weak in spots {
    is_weak or not is_intact(sent) or notices_slips(sent, at)
  } by {
    a_slip_needs_a_standstill(sent, at)
  }

  spots
}

fn can_stand_still(register: Register) -> Bool {
  claim result == any symbol: Symbol { absorb(register, symbol) == register }

  for symbol in u8(0)..32 {
    if absorb(register, symbol) == register { return true }
  }

  false
}

pub spec fn notices_slips(sent: [Symbol], at: Int) -> Bool {
  require 0 <= at <= sent.size

  (at == sent.size or not is_intact(sent[..at] + sent[at + 1..]))
    and every added: Symbol { not is_intact(sent[..at] + [added] + sent[at..]) }
}

fn check_symbols(register: Register) -> [Symbol; check_size] {
  [u8(register >> 15), u8((register >> 10) & 31), u8((register >> 5) & 31), u8(register & 31)]
}

fn checksum(symbols: [Symbol]) -> Register {
  claim result == remainder(symbols)

  var register = first_register
  for symbol in symbols { register = absorb(register, symbol) }

  register
}

fn absorb(register: Register, symbol: Symbol) -> Register {
  var next: u32 = register ^ (u32(symbol) << 15)
  for _ in 0..5 {
    next = if next >= 1 << 19 { (next << 1) ^ polynomial } else { next << 1 }
  }

  next
}

// The symbols that a text stands for, with the check symbols.
pub spec fn symbols_in(text: [u8]) -> [Symbol] {
  utf8_chars(text).flat_map(point => symbols_for(point))
}

pub spec fn is_legible(text: [u8]) -> Bool {
  every point in utf8_chars(text) { is_separator(point) or value_of(point) is not none }
}

spec fn symbols_for(point: Int) -> [Symbol] {
  if value_of(point) is some(symbol) { [symbol] } else { [] }
}

// A hyphen, or Unicode's white space.
spec fn is_separator(point: Int) -> Bool {
  point is 0x2D | 0x09..=0x0D | 0x20 | 0x85 | 0xA0 | 0x1680 | 0x2000..=0x200A | 0x2028 | 0x2029
    | 0x202F | 0x205F | 0x3000
}

// Crockford's base 32, stated without `alphabet`.
spec fn value_of(point: Int) -> Symbol? {
  upper = if 'a' <= point <= 'z' { point - 32 } else { point }
  if '0' <= upper <= '9' { return u8(upper - '0') }
  if upper == 'O' { return 0 }
  if upper == 'I' or upper == 'L' { return 1 }
  if not 'A' <= upper <= 'Z' or upper == 'U' { return none }
  skipped = Int(upper > 'I') + Int(upper > 'L') + Int(upper > 'O') + Int(upper > 'U')
  u8(10 + upper - 'A' - skipped)
}

pub spec fn is_intact(symbols: [Symbol]) -> Bool {
  end = symbols.size - check_size
  end >= 0 and symbols[end..] == check_symbols(remainder(symbols[..end]))
}

spec fn remainder(symbols: [Symbol]) -> Register {
  last = symbols.last() else return first_register
  absorb(remainder(symbols[..symbols.size - 1]), last)
}
