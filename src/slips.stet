// A slip is one character that's left out of a code, or added to it. The checksum misses a few of
// them, so the encoder tries every one that it could miss.
import ./format
import ./typing { Symbol, is_intact, is_legible, symbols_in }

// A longer code than this is exempt.
const max_size = 15_000

pub fn are_caught(code: Str) -> Bool {
  claim never panics
  claim terminates
  claim result == (is_legible(code) and is_intact(symbols_in(code)) and is_safe(symbols_in(code)))

  sent = typing.read_symbols(code) catch _ { return false }
  if not typing.passes_check(sent) { return false }
  if sent.size > max_size { return true }
  for at, is_weak in typing.weak_spots(sent) {
    invariant every tried in 0..at { is_safe_at(sent, tried) }

    if is_weak and not are_caught_at(sent, at) { return false }
  }

  true
}

fn are_caught_at(sent: [Symbol], at: Size) -> Bool {
  require at <= sent.size <= max_size
  claim result == is_safe_at(sent, at)

  if at < sent.size and is_accepted(sent[..at] + sent[at + 1..]) { return false }
  for added in u8(0)..32 {
    if is_accepted(sent[..at] + [added] + sent[at..]) { return false }
  }

  true
}

pub spec fn is_safe(sent: [Symbol]) -> Bool {
  sent.size > max_size or every at in 0..=sent.size { is_safe_at(sent, at) }
}

spec fn is_safe_at(sent: [Symbol], at: Int) -> Bool {
  require 0 <= at <= sent.size <= max_size

  (at == sent.size or not is_accepted(sent[..at] + sent[at + 1..]))
    and every added: Symbol { not is_accepted(sent[..at] + [added] + sent[at..]) }
}

// Whether `decode` would give marks. Most slips that pass the checksum still describe no show.
pub fn is_accepted(typed: [Symbol]) -> Bool {
  claim never panics
  claim terminates

  _ = format.read(typing.strip_check(typed)).expand() catch _ { return false }
  true
}
