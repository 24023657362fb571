// Turns 5-bit symbols into text that survives being read out and typed in. The alphabet is
// Crockford's base 32, and the last four characters are a 20-bit CRC of the rest.

must not panic

pub type Symbol = u8 where it < 32

pub type Typo = bad_character(Char) | failed_check

Typo is Shown {
  fn text(self) -> Text {
    match self {
      :bad_character(character) => "a code never has the character {character}"
      :failed_check => "the code is mistyped or incomplete"
    }
  }
}

const alphabet = "0123456789ABCDEFGHJKMNPQRSTVWXYZ"
const characters: List<Char> = alphabet.char_list()
const check_size = 4

type Register = u32 where it < 1 << 20

const polynomial: u32 = 0x1C1ACF

// This also stands for the format's version: a new format would start from another value, so that
// neither accepts the other's codes.
const first_register: Register = 0xDA9CE

pub fn spell(symbols: [Symbol]) -> Text {
  var text = ""
  for symbol in symbols { text.push_char(characters[symbol]) }
  for symbol in check_symbols(checksum(symbols)) { text.push_char(characters[symbol]) }
  text
}

pub fn in_blocks(code: Str) -> Text {
  code.bytes.chunks(5).map(block => block.utf8_lossy()).join(" ")
}

// A text message holds 160 characters, or 153 when it's one part of a longer one.
pub fn message_count(length: Size) -> Int {
  if length <= 160 { 1 } else { length.ceil_div(153) }
}

// Ignores case, white space and hyphens, and reads O as 0, and I and L as 1.
pub fn parse(text: Str) -> List<Symbol> {
  var symbols = List<Symbol>()
  for character in text.chars {
    if character.is_space() or character == '-' { continue }
    symbols.push(to_symbol(character) else fail Typo.bad_character(character))
  }

  if not passes_check(symbols) { fail Typo.failed_check }
  symbols.truncate(symbols.size - check_size)
  symbols
}

fn to_symbol(character: Char) -> Symbol? {
  match character.upper_ascii() {
    'O' => 0
    'I' | 'L' => 1
    other => Symbol.of(try characters.find(other))
  }
}

fn passes_check(symbols: [Symbol]) -> Bool {
  end = symbols.size - check_size
  end >= 0 and symbols[end..] == check_symbols(checksum(symbols[..end]))
}

fn check_symbols(register: Register) -> [Symbol; check_size] {
  [u8(register >> 15), u8((register >> 10) & 31), u8((register >> 5) & 31), u8(register & 31)]
}

fn checksum(symbols: [Symbol]) -> Register {
  claim result == remainder(symbols)

  var register = first_register
  for symbol in symbols { register = absorb(register, symbol) }

  register
}

fn absorb(register: Register, symbol: Symbol) -> Register {
  var next: u32 = register ^ (u32(symbol) << 15)
  for _ in 0..5 {
    next = if next >= 1 << 19 { (next << 1) ^ polynomial } else { next << 1 }
  }

  next
}

spec fn remainder(symbols: [Symbol]) -> Register {
  last = symbols.last() else return first_register
  absorb(remainder(symbols[..symbols.size - 1]), last)
}

// However long a code is, changing any one of its symbols makes it fail the check.
pub proof fn one_wrong_symbol_is_caught(sent: [Symbol], typed: [Symbol], at: Size) {
  require differ_only_at(sent, typed, at)
  claim not (passes_check(sent) and passes_check(typed))

  end = sent.size - check_size
  if at < end { remainders_differ(sent[..end], typed[..end], at) }
}

pub spec fn differ_only_at(a: [Symbol], b: [Symbol], at: Int) -> Bool {
  a.size == b.size and 0 <= at < a.size and every i in 0..a.size { (a[i] != b[i]) == (i == at) }
}

proof fn remainders_differ(a: [Symbol], b: [Symbol], at: Size) {
  require differ_only_at(a, b, at)
  claim remainder(a) != remainder(b)

  last = a.size - 1
  if at < last { remainders_differ(a[..last], b[..last], at) }
  absorb_keeps_a_difference(remainder(a[..last]), a[last], remainder(b[..last]), b[last])
}

proof fn absorb_keeps_a_difference(a: Register, x: Symbol, b: Register, y: Symbol) {
  claim if (a == b) != (x == y) { absorb(a, x) != absorb(b, y) } by bits
}
