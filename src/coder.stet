// From a show to its code, and back.
import ./chooser
import ./draft { Goal }
import ./format
import ./plan { Group, Plan }
import ./show { Mark, Rules, Show }
import ./typing

pub fn encode(intended: Show, rules: Rules) -> Text {
  claim show.keeps_show(rules, intended, decode(result))

  code = typing.spell(format.write(describe(intended, rules)))

  // The search isn't trusted. What's checked is the text itself, read as a dancer would read it.
  given = decode(code) catch _ { panic("the encoder wrote a code that can't be read") }
  if not rules.accept(intended, given) { panic("the encoder wrote a code that breaks the rules") }
  code
}

pub fn decode(code: Str) -> Show { format.read(typing.parse(code)).expand() }

fn describe(intended: Show, rules: Rules) -> Plan {
  var groups = List<List<Group>>(), earlier = List<List<Mark>>()
  for marks in intended.marks {
    chosen = chooser.describe(Goal(rules, marks, earlier))
    groups.push(chosen.groups)
    earlier.push(chosen.placed.map(mark => mark else panic("a finished draft places everyone")))
  }

  Plan { dancers: intended.dancers, formations: intended.formations, groups }
}
