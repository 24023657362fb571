// From a show to its code, and back.
import parallel
import ./arranger
import ./copy_search { Search }
import ./curve_search
import ./draft { Goal }
import ./format
import ./grammar
import ./layout { Layout }
import ./offers { Lead }
import ./plan { Group, Plan }
import ./show { Mark, Rules, Show }
import ./typing

pub fn encode(intended: Show, rules: Rules) -> Text {
  claim show.keeps_show(rules, intended, decode(result))

  code = typing.spell(format.write(describe(intended, rules)))

  // The search isn't trusted. What's checked is the text itself, read as a dancer would read it.
  given = decode(code) catch _ { panic("the encoder wrote a code that can't be read") }
  if not rules.accept(intended, given) { panic("the encoder wrote a code that breaks the rules") }
  code
}

// Every valid show has this code, though it's a long one.
fn exact_code(intended: Show) -> Text {
  proved require show.is_valid(intended)
  claim never panics
  claim terminates
  claim decode(result) == intended

  symbols = format.write_exact(intended)
  proof exact_symbols_expand(symbols, intended)
  typing.spell(symbols)
}

proof fn exact_symbols_expand(symbols: [typing.Symbol], intended: Show) {
  require show.is_valid(intended), grammar.is_exact_code_of(grammar.bits_of(symbols), intended)
  claim if format.read(symbols) returns planned { planned.expand() == intended }

  if format.read(symbols) returns planned
      and grammar.exact_code(grammar.bits_of(symbols)) is some(exact) {
    prove every f, marks in intended.marks { plan.listed_marks(planned.groups[f]) == marks } by {
      grammar.a_listing_has_one_meaning(
        grammar.bits_of(symbols),
        exact.listings_start,
        f,
        intended.dancers.size,
        plan.listed_marks(planned.groups[f]),
        marks,
      )
    }
  }
}

pub fn decode(code: Str) -> Show {
  claim never panics
  claim terminates

  // Whatever the text, every dancer gets one mark in every formation, or nobody gets any.
  claim if succeeds {
    result.marks.size == result.formations.size
      and every marks in result.marks { marks.size == result.dancers.size }
  }

  read_plan(code).expand()
}

pub fn read_plan(code: Str) -> Plan { format.read(typing.parse(code)) }

// Patterns are found among the intended marks, which rounding hasn't blurred. A copy is then fitted
// to the marks that the earlier choices gave.
fn describe(intended: Show, rules: Rules) -> Plan {
  layouts = parallel.map(intended.marks, marks => Layout(marks))
  var groups = List<List<Group>>(), earlier = List<List<Mark>>()
  for at, marks in intended.marks {
    goal = Goal(rules, marks, earlier)
    chosen = arranger.arrange(goal, find_leads(layouts[..at + 1], goal.slack()))
    groups.push(chosen.groups)
    earlier.push(chosen.placed.map(mark => mark else panic("a finished draft places everyone")))
  }

  Plan { dancers: intended.dancers, formations: intended.formations, groups }
}

// Returns the patterns in the last of the layouts.
fn find_leads(layouts: [Layout], slack: F64) -> List<Lead> {
  last = layouts.size - 1
  (chains, likenesses) = parallel.both_complete(
    () => curve_search.find_chains(layouts[last], slack),
    () => parallel.filled_by(layouts.size, at => {
      Search { target: layouts[last], source: layouts[at], back: last - at, slack }.likenesses()
    }),
  )

  chains.map(chain => Lead.chain(chain))
    + likenesses.join([]).map(likeness => Lead.likeness(likeness))
}
