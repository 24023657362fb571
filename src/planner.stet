// The search for a short plan, which a code and a revision share. It takes a formation at a time.
//
// A formation that's arranged round the named dancers may leave marks that are dear to copy later.
// Mending an ordinary plan throughout leaves the others' marks alone, so it adds only a little. So
// if anyone is named, both are tried, and the shorter is kept.
import ./draft { Draft, Goal }
import ./naming
import ./plan { Group, Plan }
import ./rounded { Allowance }
import ./show { Mark, Number, Show }
import ./typing { Symbol }

// One formation of a code, or of a revision.
pub trait Formation {
  // Searches for groups that meet the goal.
  arrange(self, goal: Goal) -> Draft

  // Adds this formation to the attempt, with the draft that `choose` gives for its goal.
  add_to(self, edit attempt: Attempt, choose: fn(Goal) -> Draft)
}

// A plan's groups so far, and the marks that its next formation may copy.
pub data Attempt { allowance: Allowance, earlier: List<List<Mark>>, groups: List<List<Group>> = [] }

pub type Planner {
  dancers: [Number],
  formations: [Number],

  // This one is arranged round the named dancers.
  fitted: Attempt,

  // There's nothing to mend if nobody is named.
  mending: Mending?,
}

// The ordinary attempt is made as if nobody were named.
data Mending { ordinary: Attempt, mended: Attempt }

// `originals` has the marks that even the first formation may copy.
pub fn Planner.new(
  intended: Show,
  allowance: Allowance,
  take originals: List<List<Mark>>,
) -> Planner {
  fitted = Attempt { allowance, earlier: originals }
  mending: Mending? = if allowance.rules.named.is_empty() {
    none
  } else {
    Mending { ordinary: Attempt { ..fitted, allowance: allowance.without_names() }, mended: fitted }
  }

  Planner { dancers: intended.dancers, formations: intended.formations, fitted, mending }
}

pub fn Planner.add(edit self, formation: any Formation) {
  formation.add_to(edit @fitted, goal => formation.arrange(goal))
  if edit @mending is some(mending) { mending.add(formation) }
}

fn Mending.add(edit self, formation: any Formation) {
  formation.add_to(edit @ordinary, goal => formation.arrange(goal))
  groups = @ordinary.groups[@ordinary.groups.size - 1]
  marks = @ordinary.earlier[@ordinary.earlier.size - 1]
  formation.add_to(edit @mended, goal => naming.mend(groups, marks, goal))
}

pub data Written { planned: Plan, symbols: List<Symbol> }

// Returns the plan that `write` gives the fewest symbols, once every formation has been added.
pub fn Planner.shortest(take self, write: fn(Plan) -> List<Symbol>) -> Written {
  Planner { dancers, formations, fitted, mending } = take self
  first = written(Plan { dancers, formations, groups: fitted.groups }, write)
  Mending { mended, .. } = mending else return first
  second = written(Plan { dancers, formations, groups: mended.groups }, write)
  if second.symbols.size < first.symbols.size { second } else { first }
}

fn written(take planned: Plan, write: fn(Plan) -> List<Symbol>) -> Written {
  Written { symbols: write(planned), planned }
}
