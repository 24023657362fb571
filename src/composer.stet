// Searches for a short code. Nothing is proved of this, so what it returns has to go through
// `coder.encode`.
import cores
import ./copy_search { Search }
import ./curve_search
import ./draft { Goal }
import ./format
import ./layout { Layout }
import ./naming
import ./offers { Pattern }
import ./plan { Group, Plan }
import ./show { Mark, Rules, Show }
import ./slips
import ./typing

pub fn propose(intended: Show, rules: Rules) -> Text {
  if rules.named.is_empty() { return word(describe(intended, [rules])[0]) }
  plans = describe(intended, [rules, rules.without_names()])
  (fitted, mended) = (plans[0], mend(plans[1], intended, rules))
  word(if format.write(mended).size < format.write(fitted).size { mended } else { fitted })
}

// Returns the plan's shortest code that catches every slip. If none does, `encode` turns it down.
fn word(planned: Plan) -> Text {
  shortest = typing.spell(format.write(planned))
  if slips.are_caught(shortest) { return shortest }
  codes = format.Wording.all.map(wording => typing.spell(format.write(planned, wording)))
  codes.filter(code => slips.are_caught(code)).min_by(code => code.size) else shortest
}

// Returns a plan for each of the rules, which differ only in who's named. Patterns are found among
// the intended marks, which rounding hasn't blurred. A copy is then fitted to the marks that the
// earlier choices gave.
fn describe(intended: Show, variants: [Rules]) -> List<Plan> {
  layouts = cores.map(intended.marks, marks => Layout(marks))
  var plans = variants.map(_ => Plan {
    dancers: intended.dancers,
    formations: intended.formations,
    groups: [],
  })

  var earlier = variants.map(_ => List<List<Mark>>())
  for first in 0..layouts.size by formations_at_once {
    end = min(first + formations_at_once, layouts.size)
    for offset, patterns in find_patterns(layouts[..end], first, draft.slack(variants[0])) {
      for at, rules in variants {
        goal = Goal(rules, intended.dancers, intended.marks[first + offset], earlier[at])
        chosen = naming.arrange(goal, patterns)
        plans[at].groups.push(chosen.groups)
        earlier[at].push(chosen.marks())
      }
    }
  }

  plans
}

// A formation that's arranged round the named dancers may leave marks that are dear to copy later.
// Mending an ordinary plan throughout leaves the others' marks alone, so it adds only a little.
fn mend(ordinary: Plan, intended: Show, rules: Rules) -> Plan {
  given = ordinary.expand() catch _ { panic("the search's plan expands") }
  var groups = List<List<Group>>(), earlier = List<List<Mark>>()
  for f, marks in intended.marks {
    chosen =
      naming.mend(ordinary.groups[f], given.marks[f], Goal(rules, intended.dancers, marks, earlier))
    groups.push(chosen.groups)
    earlier.push(chosen.marks())
  }

  Plan { ..ordinary, groups }
}

// That's enough to keep the cores busy, without holding all of a long show's patterns in memory.
const formations_at_once = 8

// Returns the patterns in each of the layouts from `first` on.
fn find_patterns(layouts: [Layout], first: Size, slack: F64) -> List<List<Pattern>> {
  // Each formation is two jobs, so that even a show of one has the use of two cores.
  found = cores.map(List.filled_by(2 * (layouts.size - first), job => job), job => {
    last = first + job / 2
    if job % 2 == 0 {
      find_chains(layouts[last], slack)
    } else {
      find_likenesses(layouts[..last + 1], slack)
    }
  })

  found.chunks(2).map(jobs => jobs.join([]))
}

fn find_chains(floor: Layout, slack: F64) -> List<Pattern> {
  curve_search.find_chains(floor, slack).map(chain => Pattern.chain(chain))
}

// Returns the copies in the last of the layouts.
fn find_likenesses(layouts: [Layout], slack: F64) -> List<Pattern> {
  last = layouts.size - 1
  likenesses = List.filled_by(
    layouts.size,
    at => Search {
      target: layouts[last],
      source: layouts[at],
      back: last - at,
      slack,
    }.likenesses(),
  )
  likenesses.join([]).map(likeness => Pattern.likeness(likeness))
}
