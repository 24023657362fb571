// From a show to its code, and back. A search proposes each code or revision, and the proved checks
// here decide whether it's used.
import ./format
import ./plan { Plan }
import ./revision { Revision }
import ./rounded { Allowance }
import ./sheet { Sheet }
import ./show { Rules, Show }
import ./slips
import ./staying
import ./typing

// A proposal that's turned down may be the very same text as the exact code.
pub data Encoding { code: Text, gave_up: Bool }

// Returns the proposed code if it keeps the rules and catches slips, and otherwise the exact one.
pub fn encode(intended: Show, allowance: Allowance, proposed: Text?) -> Encoding {
  proved require show.is_valid(intended)
  claim never panics
  claim terminates
  claim rounded.keeps_rounded_show(allowance, intended, decode(result.code))
  claim if result.gave_up {
    decode(result.code) == intended
  } else {
    slips.is_safe(typing.symbols_in(result.code))
  }

  claim if proposed is some(code)
      and decode(code) returns given
      and rounded.keeps_rounded_show(allowance, intended, given)
      and slips.is_safe(typing.symbols_in(code)) {
    result.code == code and not result.gave_up
  }

  if proposed is some(code) and keeps_rules(code, intended, allowance) and slips.are_caught(code) {
    return Encoding { code, gave_up: false }
  }

  exact = exact_code(intended)

  // It's proved that this passes. Checking it anyway also guards against a fault in the toolchain.
  proof rounded.a_show_keeps_itself(allowance, intended)
  if not keeps_rules(exact, intended, allowance) { panic("the exact code keeps any rules") }
  Encoding { code: exact, gave_up: true }
}

// What's checked is the text itself, read as a dancer would read it.
fn keeps_rules(code: Str, intended: Show, allowance: Allowance) -> Bool {
  given = decode(code) catch _ { return false }
  allowance.accept(intended, given)
}

// Every valid show has this code, though it's a long one.
fn exact_code(intended: Show) -> Text {
  proved require show.is_valid(intended)
  claim never panics
  claim terminates
  claim decode(result) == intended

  typing.spell(format.write_exact(intended))
}

// Returns the proposed revision if it keeps the rules and moves nobody needlessly, and otherwise an
// exact one.
pub fn encode_revision(written: Sheet, rules: Rules, held: Show, proposed: Text?) -> Encoding {
  proved require sheet.is_arranged(written), show.is_valid(held)
  claim never panics
  claim terminates
  claim staying.is_fair_revision(rules, written, held, decode_revision(held, result.code))
  claim if proposed is some(code)
      and decode_revision(held, code) returns given
      and staying.is_fair_revision(rules, written, held, given) {
    result.code == code and not result.gave_up
  }

  if proposed is some(code) and revises_fairly(code, written, rules, held) {
    return Encoding { code, gave_up: false }
  }

  exact = typing.spell(revision.write_exact(held, staying.revise_exactly(rules, written, held)))
  if not revises_fairly(exact, written, rules, held) { panic("the exact revision keeps any rules") }
  Encoding { code: exact, gave_up: true }
}

fn revises_fairly(text: Str, written: Sheet, rules: Rules, held: Show) -> Bool {
  proved require sheet.is_arranged(written), show.is_valid(held)

  given = decode_revision(held, text) catch _ { return false }
  staying.accept(rules, written, held, given)
}

pub fn decode(code: Str) -> Show {
  claim never panics
  claim terminates

  // Whatever the text, every dancer gets one mark in every formation, under a number that nobody
  // else has, or nobody gets any.
  claim if succeeds { show.is_valid(result) }

  read_plan(code).expand()
}

pub fn read_plan(code: Str) -> Plan { format.read(typing.parse(code)) }

// Returns the show as the revision leaves it.
pub fn decode_revision(held: Show, text: Str) -> Show {
  proved require show.is_valid(held)
  claim never panics
  claim terminates
  claim if succeeds { show.is_valid(result) }

  read_revision(held, text).apply(held)
}

pub fn read_revision(held: Show, text: Str) -> Revision {
  proved require show.is_valid(held)
  claim if succeeds { revision.has_valid_numbers(result.planned) }

  revision.read(held, typing.parse(text))
}
