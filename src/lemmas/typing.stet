part of typing

pub proof fn symbols_in_parts(text: Str, first: Str, second: Str, third: Str) {
  require text == first + second + third
  claim symbols_in(text) == symbols_in(first) + symbols_in(second) + symbols_in(third)
}

// However long a code is, any change within four neighboring symbols makes it fail the check.
pub proof fn short_burst_is_caught(sent: [Symbol], typed: [Symbol], start: Int) {
  require sent.size == typed.size, is_intact(sent), is_intact(typed)
  require every at in 0..sent.size { sent[at] == typed[at] or start <= at < start + check_size }
  claim sent == typed

  from = max(0, min(start, sent.size - check_size))
  end = from + check_size
  intact_leaves_no_remainder(sent)
  intact_leaves_no_remainder(typed)
  same_ending_keeps_a_difference(sent, typed, end)
  remainder_of_four_more(sent, from)
  remainder_of_four_more(typed, from)
  register = remainder(sent[..from])
  flush_keeps_a_difference(register ^ packed(sent, from), register ^ packed(typed, from))
  mixing_keeps_a_difference(register, packed(sent, from), packed(typed, from))
}

spec fn packed(symbols: [Symbol], from: Int) -> Register {
  require 0 <= from <= symbols.size - check_size

  pack(symbols[from], symbols[from + 1], symbols[from + 2], symbols[from + 3])
}

spec fn pack(a: Symbol, b: Symbol, c: Symbol, d: Symbol) -> Register {
  u32(a) * 32_768 + u32(b) * 1024 + u32(c) * 32 + u32(d)
}

spec fn flush(register: Register) -> Register {
  absorb(absorb(absorb(absorb(register, 0), 0), 0), 0)
}

proof fn intact_leaves_no_remainder(symbols: [Symbol]) {
  require is_intact(symbols)
  claim remainder(symbols) == 0

  end = symbols.size - check_size
  remainder_of_four_more(symbols, end)
  nothing_flushes_to_nothing(remainder(symbols[..end]))
}

proof fn remainder_of_four_more(symbols: [Symbol], from: Int) {
  require 0 <= from <= symbols.size - check_size
  claim remainder(symbols[..from + check_size])
    == flush(remainder(symbols[..from]) ^ packed(symbols, from))

  absorb_four(
    remainder(symbols[..from]),
    symbols[from],
    symbols[from + 1],
    symbols[from + 2],
    symbols[from + 3],
  )
}

// Four symbols may as well be mixed into the register all at once, and followed by zeros.
proof fn absorb_four(register: Register, a: Symbol, b: Symbol, c: Symbol, d: Symbol) {
  claim absorb(absorb(absorb(absorb(register, a), b), c), d) == flush(register ^ pack(a, b, c, d))

  // Each step moves one symbol out of the register.
  absorb_first(register, a, b, c, d)
  absorb_first(absorb(register, a), b, c, d, 0)
  absorb_first(absorb(absorb(register, a), b), c, d, 0, 0)
  absorb_first(absorb(absorb(absorb(register, a), b), c), d, 0, 0, 0)
}

proof fn absorb_first(register: Register, a: Symbol, b: Symbol, c: Symbol, d: Symbol) {
  claim absorb(register ^ pack(a, b, c, d), 0) == absorb(register, a) ^ pack(b, c, d, 0) by bits
}

proof fn same_ending_keeps_a_difference(a: [Symbol], b: [Symbol], end: Int) {
  require 0 <= end <= a.size, a.size == b.size, every at in end..a.size { a[at] == b[at] }
  claim if remainder(a) == remainder(b) { remainder(a[..end]) == remainder(b[..end]) }

  last = a.size - 1
  if end <= last {
    same_ending_keeps_a_difference(a[..last], b[..last], end)
    absorb_keeps_a_difference(remainder(a[..last]), a[last], remainder(b[..last]), b[last])
  }
}

proof fn flush_keeps_a_difference(a: Register, b: Register) {
  claim if flush(a) == flush(b) { a == b }

  prove every x: Register {
    every y: Register {
      if absorb(x, 0) == absorb(y, 0) { x == y }
    }
  } by {
    absorb_keeps_a_difference(x, 0, y, 0)
  }
}

proof fn mixing_keeps_a_difference(register: Register, a: Register, b: Register) {
  claim if register ^ a == register ^ b { a == b } by bits
}

proof fn absorb_keeps_a_difference(a: Register, x: Symbol, b: Register, y: Symbol) {
  claim if (a == b) != (x == y) { absorb(a, x) != absorb(b, y) } by bits
}

proof fn nothing_flushes_to_nothing(register: Register) {
  claim flush(register ^ register) == 0 by bits
}

// For symbols that start as a revision does, the check catches a slip among the first three.
pub proof fn early_slip_is_caught(longer: [Symbol], shorter: [Symbol], at: Int) {
  require 0 <= at <= 2, is_intact(longer), is_intact(shorter), longer[0] == 0, longer[1] <= 1
  claim longer[..at] + longer[at + 1..] != shorter

  intact_leaves_no_remainder(longer)
  intact_leaves_no_remainder(shorter)
  prove longer == longer[..at + 1] + longer[at + 1..]
  any_ending_keeps_a_difference(longer[..at + 1], longer[..at], longer[at + 1..])
  every_early_symbol_counts(longer[1], longer[2])
}

proof fn every_early_symbol_counts(second: Symbol, third: Symbol) {
  require second <= 1

  spec after_one = absorb(first_register, 0)
  spec after_two = absorb(after_one, second)
  claim after_one != first_register
    and after_two != after_one
    and absorb(after_two, third) != after_two by bits
}

proof fn a_slip_needs_a_standstill(sent: [Symbol], at: Int) {
  require 0 <= at <= sent.size
  claim if is_intact(sent) and not can_stand_still(remainder(sent[..at])) {
    notices_slips(sent, at)
  }

  // An added symbol and a lost one are the same case, seen from either side.
  prove every added: Symbol {
    if is_intact(sent) and is_intact(sent[..at] + [added] + sent[at..]) {
      absorb(remainder(sent[..at]), added) == remainder(sent[..at])
    }
  } by {
    an_unnoticed_symbol_changes_nothing(sent[..at], added, sent[at..])
  }

  if at < sent.size {
    an_unnoticed_symbol_changes_nothing(sent[..at], sent[at], sent[at + 1..])
  }
}

proof fn an_unnoticed_symbol_changes_nothing(before: [Symbol], symbol: Symbol, after: [Symbol]) {
  claim if is_intact(before + after) and is_intact(before + [symbol] + after) {
    absorb(remainder(before), symbol) == remainder(before)
  }

  if is_intact(before + after) and is_intact(before + [symbol] + after) {
    intact_leaves_no_remainder(before + [symbol] + after)
    any_ending_keeps_a_difference(before + [symbol], before, after)
  }
}

proof fn any_ending_keeps_a_difference(a: [Symbol], b: [Symbol], ending: [Symbol]) {
  claim if remainder(a + ending) == remainder(b + ending) { remainder(a) == remainder(b) }
  decreases ending.size

  if ending.last() is some(last) {
    rest = ending[..ending.size - 1]
    any_ending_keeps_a_difference(a, b, rest)
    absorb_keeps_a_difference(remainder(a + rest), last, remainder(b + rest), last)
  }
}
