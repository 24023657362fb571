// All that the dancers hold: a code, and then any revisions in order, joined by `+`.
import ./bits { Malformed }
import ./coder
import ./frame
import ./plan { Plan }
import ./revision { Mismatch, Revision }
import ./show { Show }
import ./typing { Typo }

// `previous` is the show just before the last revision, or none for a code alone.
pub data History { code: Plan, revisions: List<Revision>, previous: Show?, latest: Show }

// The parts are counted from 1, unless there's only one.
pub data Fault { part: Int?, flaw: Flaw }

pub type Flaw = typo(Typo) | malformed | needs_the_code | not_a_revision | different_code

Fault is Shown {
  fn text(self) -> Text {
    name = if @part is some(number) { "part {number}" } else { "the code" }
    match @flaw {
      :typo(:failed_check) => "{name} is mistyped or incomplete"
      :typo(typo) => "{name} is mistyped or incomplete: {typo}"
      :malformed => "{name} is mistyped or incomplete: {Malformed {}}"
      :needs_the_code if @part is none => "this is a revision, and needs the code in front of it"
      :needs_the_code => "{name} is a revision, and needs the code in front of it"
      :not_a_revision => "{name} is a whole code, and not a revision"
      :different_code =>
        "{name} is for a different code: a revision may be missing, repeated or out of order"
    }
  }
}

pub fn follow(text: Str) -> History fails Fault {
  claim never panics
  claim terminates
  claim if succeeds {
    result.is_valid() and result.stands_for(text.split('+').list())
  } else {
    show_after(text.split('+').list()) is none
  }

  parts = text.split('+').list()
  var history = History.new(parts[0]) catch flaw {
    proof a_fault_is_never_mended(parts, 1)
    fail Fault { part: if parts.size > 1 { 1 } else { none }, flaw }
  }

  for at in 1..parts.size {
    history.revise(parts[at]) catch flaw {
      proof a_fault_is_never_mended(parts, at + 1)
      fail Fault { part: at + 1, flaw }
    }
  }

  history
}

// The show that a code and its revisions leave, or none if any of them is refused.
pub spec fn show_after(parts: [Str]) -> Show? {
  decreases parts.size

  last = try parts.last()
  if parts.size == 1 {
    return if coder.decode(last) returns given { given } else { none }
  }

  held = try show_after(parts[..parts.size - 1])
  if show.is_valid(held) and coder.decode_revision(held, last) returns given { given } else { none }
}

pub spec fn History.stands_for(self, parts: [Str]) -> Bool {
  parts.size > 0
    and show_after(parts) == @latest
    and show_after(parts[..parts.size - 1]) == @previous
}

pub spec fn History.is_valid(self) -> Bool {
  show.is_valid(@latest) and (if @previous is some(previous) { show.is_valid(previous) })
}

proof fn a_fault_is_never_mended(parts: [Str], count: Int) {
  require 1 <= count <= parts.size
  claim if show_after(parts[..count]) is none { show_after(parts) is none }
  decreases parts.size

  if count < parts.size { a_fault_is_never_mended(parts[..parts.size - 1], count) }
}

fn History.new(part: Str) -> History fails Flaw {
  claim if succeeds {
    result.latest == coder.decode(part) and result.previous is none
  } else {
    coder.decode(part) fails
  }

  {
    code = coder.read_plan(part)
    History { latest: code.expand(), code, revisions: [], previous: none }
  } catch e {
    fail match e {
      Typo(typo) => Flaw.typo(typo)
      Malformed(_) => if is_revision(part) { Flaw.needs_the_code } else { Flaw.malformed }
    }
  }
}

fn History.revise(edit self, part: Str) fails Flaw {
  proved require show.is_valid(@latest)
  claim if succeeds {
    @latest == coder.decode_revision(old @latest, part) and @previous == old @latest
  } else {
    coder.decode_revision(old @latest, part) fails
  }

  {
    next = coder.read_revision(@latest, part)
    revised = next.apply(@latest)
    @previous = replace(edit @latest, revised)
    @revisions.push(next)
  } catch e {
    fail match e {
      Typo(typo) => Flaw.typo(typo)
      Malformed(_) => if is_code(part) { Flaw.not_a_revision } else { Flaw.malformed }
      Mismatch(_) => Flaw.different_code
    }
  }
}

fn is_revision(part: Str) -> Bool {
  _ = frame.unwrap(typing.parse(part)) catch _ { return false }
  true
}

fn is_code(part: Str) -> Bool {
  _ = coder.decode(part) catch _ { return false }
  true
}
