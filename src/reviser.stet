// Searches for a short revision. Nothing is proved of this, so what it returns has to go through
// `coder.encode_revision`.
import cores
import ./copy_search { Likeness, Pair, Search }
import ./curve_search
import ./draft { Draft, Goal }
import ./layout { Layout }
import ./naming
import ./offers { Pattern }
import ./plan { Group, Plan }
import ./reservation { Reservation }
import ./revision
import ./sheet { Sheet }
import ./show { Dancer, Mark, Rules, Show }
import ./typing

pub fn propose(written: Sheet, asked: Rules, held: Show) -> Text {
  proved require show.is_valid(held)

  rules = Rules { ..asked, is_rounded: written.is_rounded }
  fitted =
    revision.write_patch(held, patch(written, rules, held, (_, goal) => describe(goal)).planned)
  if rules.named.is_empty() { return typing.spell(fitted) }

  // As for a code, it may be shorter to search without names, and mend every formation afterwards.
  ordinary = patch(written, rules.without_names(), held, (_, goal) => describe(goal))
  mending = patch(
    written,
    rules,
    held,
    (f, goal) => naming.mend(ordinary.planned.groups[f], ordinary.marks[f], goal),
  )
  mended = revision.write_patch(held, mending.planned)
  typing.spell(if mended.size < fitted.size { mended } else { fitted })
}

// `marks` has each formation as the plan leaves it.
data Patch { planned: Plan, marks: List<List<Mark>> }

// `place` is called for each formation in which someone needs a new mark.
fn patch(written: Sheet, rules: Rules, held: Show, place: fn(Size, Goal) -> Draft) -> Patch {
  proved require show.is_valid(held)

  Show { dancers, formations, marks: intended } = written.routine
  var groups = List<List<Group>>(), earlier = revision.sent_originals(held, dancers)
  for f, formation in formations {
    sent = held.marks_for(formation, dancers)
    earlier.push(revision.as_original(sent))
    reserved = Reservation(rules, written.rows[f], sent)
    if reserved.kept.all(mark => mark is not none) {
      groups.push([])
      continue
    }

    chosen = place(f, Goal(rules, dancers, intended[f], earlier, reserved))
    groups.push(chosen.groups)
    earlier[earlier.size - 1] = chosen.marks()
  }

  Patch {
    planned: Plan { dancers, formations, groups },
    marks: earlier.split_off(held.formations.size),
  }
}

// More marks than this are nearly always shorter if they're listed together.
const max_nudges = 8

fn describe(goal: Goal) -> Draft {
  movers = Draft(goal).ready()
  patterns: List<Pattern> = if movers.size < offers.min_members {
    []
  } else {
    find_patterns(goal, movers)
  }

  arranged = naming.arrange(goal, patterns)
  if movers.size > max_nudges { return arranged }
  nudged = one_by_one(goal)
  if nudged.bits < arranged.bits { nudged } else { arranged }
}

// Patterns are found in the whole formation, since those who move may copy those who stay.
fn find_patterns(goal: Goal, movers: [Dancer]) -> List<Pattern> {
  floor = Layout(goal.intended)
  backs = List.filled_by(goal.earlier.size + 1, back => back)
  var likenesses = cores.map(backs, back => find_likenesses(goal, floor, back)).join([])

  // Those who move may all go the same way, though no two of them are neighbors.
  pairs = movers.map(mover => Pair { member: mover, source: mover })
  likenesses.push(Likeness { back: revision.back_to_sent, is_mirrored: false, pairs })

  moves = Set.of(movers)
  for edit likeness in likenesses { likeness.pairs.retain(pair => moves.has(pair.member)) }
  curve_search.find_chains(floor, goal.slack()).map(chain => Pattern.chain(chain))
    + likenesses.map(likeness => Pattern.likeness(likeness))
    + likenesses.filter(may_be_a_shift).map(likeness => Pattern.shift(likeness.members()))
}

fn may_be_a_shift(likeness: Likeness) -> Bool {
  likeness.back == revision.back_to_sent
    and not likeness.is_mirrored
    and likeness.members() == likeness.sources()
}

fn find_likenesses(goal: Goal, floor: Layout, back: Size) -> List<Likeness> {
  if back == 0 {
    return Search { target: floor, source: floor, back, slack: goal.slack() }.likenesses()
  }

  marks = goal.earlier[goal.earlier.size - back]
  source = if back <= copy_search.recent_formations { Layout(marks) } else { Layout.sketch(marks) }
  Search { target: floor, source, back, slack: goal.slack() }.likenesses()
}

// Says how far each dancer moves from the sent mark. That's the shorter way for a few marks that
// are far from the origin, or have little tolerance.
fn one_by_one(goal: Goal) -> Draft {
  var current = Draft(goal)
  for dancer in current.ready() {
    for offer in offers.make(:shift([dancer]), goal, current) { current.add(goal, offer.group) }
  }

  current.add_stragglers(goal)
  current
}
