// Sets a revision's symbols apart from a code's, and says how many there are. So a revision that's
// cut short, or has a character left out or added, is known for what it is without the code that it
// revises, and whatever its checksum says.
//
//   frame   0, the kind, how many symbols follow modulo 32, a tally, and the body
//   tally   the body's size in 32s, as a sum: 31 as often as that fits, and then what's left
//
// The first two symbols hold nine zero bits. No code starts so, as it would have too many dancers.
import ./bits { Malformed }
import ./typing { Symbol }

// A patch has only the marks that changed, and a replacement has them all.
pub type Kind = patch | replacement

pub data Frame { kind: Kind, body: List<Symbol> }

pub fn wrap(kind: Kind, body: [Symbol]) -> List<Symbol> {
  claim never panics
  claim unwrap(result) == Frame { kind, body }

  heading(kind, body.size) + body
}

pub fn unwrap(symbols: [Symbol]) -> Frame fails Malformed {
  claim never panics
  claim if succeeds { is_framed(symbols) }

  if symbols.size < 3 { fail Malformed {} }
  kind = Kind.all.get(symbols[1]) else fail Malformed {}
  start = 4 + (symbols[3..].find_where(symbol => symbol != 31) else fail Malformed {})
  if symbols[..start] != heading(kind, symbols.size - start) { fail Malformed {} }
  Frame { kind, body: symbols[start..] }
}

fn heading(kind: Kind, body_size: Size) -> List<Symbol> {
  var tally: List<Symbol> = List.filled(body_size / 32 / 31, 31)
  tally.push(u8(body_size / 32 % 31))
  opening: List<Symbol> = [0, u8(Int(kind)), u8((tally.size + body_size) % 32)]
  opening + tally
}

// The symbols start as a revision does, and there are as many as they say.
pub spec fn is_framed(symbols: [Symbol]) -> Bool {
  symbols.size >= 4
    and symbols[0] == 0
    and symbols[1] <= 1
    and symbols[2] == (symbols.size - 3) % 32
    and any last in 3..symbols.size { has_tally_to(symbols, last) }
}

spec fn has_tally_to(symbols: [Symbol], last: Int) -> Bool {
  require 3 <= last < symbols.size

  every at in 3..last { symbols[at] == 31 }
    and symbols[last] < 31
    and 31 * (last - 3) + symbols[last] == (symbols.size - last - 1) / 32
}

// So a revision that's cut short is never a revision, whatever its checksum says.
pub proof fn no_frame_starts_another(cut: [Symbol], whole: [Symbol]) {
  require cut.is_prefix_of(whole), cut.size < whole.size
  claim not (is_framed(cut) and is_framed(whole))
}
