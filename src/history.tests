import ./format
import ./staging { checked_code, moved, row, show_of }

fn stage(step: Int) -> Show { show_of([moved(row(4, (0, 0), (1000, 0)), 0, 1000 * step)]) }

fn code_for(step: Int) -> Text { checked_code(stage(step).marks) }

// Returns the revision that leads to this step from the one before.
fn revision_to(step: Int) -> Text {
  typing.spell(revision.write_exact(stage(step - 1), stage(step)))
}

fn refusal(parts: [Text]) -> Text {
  _ = follow(parts.join("+")) catch fault { return "{fault}" }
  "none"
}

test "each revision is applied in turn, with or without spaces round the +" {
  parts: List<Text> = [code_for(0), revision_to(1), revision_to(2)]
  history = follow(parts.join(each("+", " + ", "\n+\n")))
  expect history.previous == stage(1) and history.latest == stage(2)
  expect follow(code_for(0)).previous is none and follow(code_for(0)).latest == stage(0)
}

test "any code with the same marks and numbers will do" {
  code = each(code_for(1), typing.spell(format.write_exact(stage(1))))
  expect follow("{code}+{revision_to(2)}").latest == stage(2)
}

test "a revision that's skipped, repeated or out of order is for a different code" {
  (code, first, second) = (code_for(0), revision_to(1), revision_to(2))
  expect refusal([code, second, first]).starts_with("part 2 is for a different code")
  expect refusal([code, first, first]).starts_with("part 3 is for a different code")
}

test "a part that's of the wrong kind for its place is refused" {
  expect refusal([revision_to(1)]) == "this is a revision, and needs the code in front of it"
  expect refusal([revision_to(1), code_for(0)])
    == "part 1 is a revision, and needs the code in front of it"
  expect refusal([code_for(0), revision_to(1), code_for(1)])
    == "part 3 is a whole code, and not a revision"
}

test "the first part that's empty or damaged is named" {
  (code, first) = (code_for(0), revision_to(1))
  expect refusal([""]) == "the code is mistyped or incomplete"
  expect refusal(["", first]) == "part 1 is mistyped or incomplete"
  expect refusal([code, each("", first[1..], first + first), code])
    .starts_with("part 2 is mistyped or incomplete")
  expect refusal([code, first, " \n"]) == "part 3 is mistyped or incomplete"
  expect refusal([code, "{first}U"])
    == "part 2 is mistyped or incomplete: a code never has the character U"
}

test "a revision that's cut short is incomplete, even if its checksum happens to match" {
  symbols = typing.parse(revision_to(1))
  for size in 0..symbols.size {
    expect refusal([code_for(0), typing.spell(symbols[..size])])
      == "part 2 is mistyped or incomplete: the code doesn't describe a show"
  }
}

test "any one character that's wrong, left out or added is a typo, even a +" {
  text = "{code_for(0)}+{revision_to(1)}"
  for at in 0..text.size {
    (before, right, after) = (text[..at], text[at..at + 1], text[at + 1..])
    var typed: List<Text> = [before + after]
    for wrong in "0123456789ABCDEFGHJKMNPQRSTUVWXYZ+".char_list() {
      typed.push("{before}{wrong}{right}{after}")
      if "{wrong}" != right { typed.push("{before}{wrong}{after}") }
    }

    for one in typed { expect refusal([one]).contains("mistyped or incomplete") }
  }
}
