// A slip is one character that's left out of a code, or added to it. The checksum misses a few of
// them, so the encoder tries every one.
import ./format
import ./typing { Symbol, is_legible, symbols_in }

// A code that's longer than one text message is exempt.
pub fn are_caught(code: Str) -> Bool {
  claim never panics
  claim terminates
  claim result == (is_legible(code) and is_safe(symbols_in(code)))

  sent = typing.read_symbols(code) catch _ { return false }
  if sent.size > typing.message_size { return true }
  for at in 0..sent.size {
    invariant every tried in 0..at { not is_accepted(sent[..tried] + sent[tried + 1..]) }

    if is_accepted(sent[..at] + sent[at + 1..]) { return false }
  }

  for at in 0..sent.size + 1 {
    invariant every tried in 0..at { refuses_additions(sent, tried) }

    for added in u8(0)..32 {
      invariant every tried: Symbol {
        tried >= added or not is_accepted(sent[..at] + [tried] + sent[at..])
      }

      if is_accepted(sent[..at] + [added] + sent[at..]) { return false }
    }
  }

  true
}

pub spec fn is_safe(sent: [Symbol]) -> Bool {
  if sent.size > typing.message_size { return true }
  every at in 0..sent.size { not is_accepted(sent[..at] + sent[at + 1..]) }
    and every at in 0..=sent.size { refuses_additions(sent, at) }
}

spec fn refuses_additions(sent: [Symbol], at: Int) -> Bool {
  require 0 <= at <= sent.size <= typing.message_size

  every added: Symbol { not is_accepted(sent[..at] + [added] + sent[at..]) }
}

// Whether `decode` would give marks. Most slips that pass the checksum still describe no show.
pub fn is_accepted(typed: [Symbol]) -> Bool {
  claim never panics
  claim terminates

  _ = format.read(typing.strip_check(typed)).expand() catch _ { return false }
  true
}
