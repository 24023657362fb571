// Searches for a short code. Nothing is proved of this, so what it returns has to go through
// `coder.encode`.
import cores
import ./copy_search { Search }
import ./curve_search
import ./draft { Draft, Goal }
import ./format
import ./layout { Layout }
import ./naming
import ./offers { Pattern }
import ./planner { Attempt, Formation, Planner, Written }
import ./rounded { Allowance }
import ./show { Mark, Number, Show }
import ./slips
import ./typing

pub fn propose(intended: Show, allowance: Allowance) -> Text {
  word(find_plan(intended, allowance))
}

// That's enough to keep the cores busy, without holding all of a long show's patterns in memory.
const formations_at_once = 8

fn find_plan(intended: Show, allowance: Allowance) -> Written {
  layouts = cores.map(intended.marks, marks => Layout(marks))
  var planning = Planner(intended, allowance, originals: [])
  for first in 0..layouts.size by formations_at_once {
    end = min(first + formations_at_once, layouts.size)
    for offset, patterns in patterns_from(first, layouts[..end], draft.slack(allowance.rules)) {
      planning.add(Fresh {
        dancers: intended.dancers,
        intended: intended.marks[first + offset],
        patterns,
      })
    }
  }

  planning.shortest(planned => format.write(planned))
}

// Returns the plan's shortest code that catches every slip. If none does, `coder.encode` turns it
// down.
fn word(found: Written) -> Text {
  shortest = typing.spell(found.symbols)
  if slips.are_caught(shortest) { return shortest }
  codes = format.Wording.all.map(wording => typing.spell(format.write(found.planned, wording)))
  codes.filter(code => slips.are_caught(code)).min_by(code => code.size) else shortest
}

// A formation of a whole code. Its patterns are found among the intended marks, which rounding
// hasn't blurred, so every attempt can use them. A copy is then fitted to the attempt's own marks.
data Fresh { dancers: [Number], intended: [Mark], patterns: [Pattern] }

Fresh is Formation {
  fn arrange(self, goal: Goal) -> Draft { naming.arrange(goal, @patterns) }

  fn add_to(self, edit attempt: Attempt, choose: fn(Goal) -> Draft) {
    chosen = choose(Goal.for_code(attempt.allowance, @dancers, @intended, attempt.earlier))
    attempt.groups.push(chosen.groups)
    attempt.earlier.push(chosen.marks())
  }
}

// Returns the patterns in each of the layouts from `first` on.
fn patterns_from(first: Size, layouts: [Layout], slack: F64) -> List<List<Pattern>> {
  // Each formation is two jobs, so that even a show of one has the use of two cores.
  found = cores.map(List.filled_by(2 * (layouts.size - first), job => job), job => {
    last = first + job / 2
    if job % 2 == 0 {
      chains_in(layouts[last], slack)
    } else {
      likenesses_in_last(layouts[..last + 1], slack)
    }
  })

  found.chunks(2).map(jobs => jobs.join([]))
}

fn chains_in(floor: Layout, slack: F64) -> List<Pattern> {
  curve_search.find_chains(floor, slack).map(chain => Pattern.chain(chain))
}

// Returns the copies in the last of the layouts.
fn likenesses_in_last(layouts: [Layout], slack: F64) -> List<Pattern> {
  last = layouts.size - 1
  likenesses = List.filled_by(
    layouts.size,
    at => Search {
      target: layouts[last],
      source: layouts[at],
      back: last - at,
      slack,
    }.likenesses(),
  )
  likenesses.join([]).map(likeness => Pattern.likeness(likeness))
}
