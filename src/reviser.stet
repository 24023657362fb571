// Searches for a short revision. Nothing is proved of this, so what it returns has to go through
// `coder.encode_revision`.
import cores
import ./copy_search { Likeness, Pair, Search }
import ./curve_search
import ./draft { Draft, Goal }
import ./layout { Layout }
import ./naming
import ./offers { Pattern }
import ./planner { Attempt, Formation, Planner }
import ./reservation { Reservation }
import ./revision
import ./rounded { Allowance }
import ./sheet { Row, Sheet }
import ./show { Dancer, Mark, Number, Rules, Show }
import ./typing

pub fn propose(written: Sheet, rules: Rules, held: Show) -> Text {
  proved require show.is_valid(held)

  allowance = Allowance { rules, is_rounded: written.is_rounded }
  Show { dancers, formations, marks } = written.routine
  var planning =
    Planner(written.routine, allowance, originals: revision.sent_originals(held, dancers))
  for f, formation in formations {
    sent = held.marks_for(formation, dancers)
    planning.add(Revised { dancers, intended: marks[f], meant: written.rows[f], sent })
  }

  typing.spell(planning.shortest(planned => revision.write_patch(held, planned)).symbols)
}

// A formation of a revision. Its groups place only those who can't keep their sent marks.
data Revised { dancers: [Number], intended: [Mark], meant: [Row], sent: [Mark?] }

// More marks than this are nearly always shorter if they're listed together.
const max_nudges = 8

Revised is Formation {
  fn arrange(self, goal: Goal) -> Draft {
    movers = Draft(goal).ready()
    arranged = naming.arrange(goal, patterns_for(movers, goal))
    if movers.size > max_nudges { return arranged }
    nudged = one_by_one(goal)
    if nudged.bits < arranged.bits { nudged } else { arranged }
  }

  fn add_to(self, edit attempt: Attempt, choose: fn(Goal) -> Draft) {
    // The formation may copy itself as it was sent. Later ones copy it as it's revised.
    attempt.earlier.push(revision.as_original(@sent))
    reserved = Reservation(attempt.allowance, @meant, @sent)
    if reserved.kept.all(mark => mark is not none) { return attempt.groups.push([]) }

    chosen =
      choose(Goal.for_revision(attempt.allowance, @dancers, @intended, attempt.earlier, reserved))
    attempt.groups.push(chosen.groups)
    attempt.earlier[attempt.earlier.size - 1] = chosen.marks()
  }
}

// Patterns are found in the whole formation, since those who move may copy those who stay.
fn patterns_for(movers: [Dancer], goal: Goal) -> List<Pattern> {
  if movers.size < offers.min_members { return [] }
  floor = Layout(goal.intended)
  backs = List.filled_by(goal.earlier.size + 1, back => back)
  var likenesses = cores.map(backs, back => likenesses_from(back, goal, floor)).join([])

  // Those who move may all go the same way, though no two of them are neighbors.
  pairs = movers.map(mover => Pair { member: mover, source: mover })
  likenesses.push(Likeness { back: revision.back_to_sent, is_mirrored: false, pairs })

  moves = Set.of(movers)
  for edit likeness in likenesses { likeness.pairs.retain(pair => moves.has(pair.member)) }
  curve_search.find_chains(floor, goal.slack()).map(chain => Pattern.chain(chain))
    + likenesses.map(likeness => Pattern.likeness(likeness))
    + likenesses.filter(may_be_a_shift).map(likeness => Pattern.shift(likeness.members()))
}

fn may_be_a_shift(likeness: Likeness) -> Bool {
  likeness.back == revision.back_to_sent
    and not likeness.is_mirrored
    and likeness.members() == likeness.sources()
}

// Returns the floor's copies of the marks that are `back` formations before it.
fn likenesses_from(back: Size, goal: Goal, floor: Layout) -> List<Likeness> {
  if back == 0 {
    return Search { target: floor, source: floor, back, slack: goal.slack() }.likenesses()
  }

  marks = goal.earlier[goal.earlier.size - back]
  source = if back <= copy_search.recent_formations { Layout(marks) } else { Layout.sketch(marks) }
  Search { target: floor, source, back, slack: goal.slack() }.likenesses()
}

// Says how far each dancer moves from the sent mark. That's the shorter way for a few marks that
// are far from the origin, or have little tolerance.
fn one_by_one(goal: Goal) -> Draft {
  var current = Draft(goal)
  for dancer in current.ready() {
    for offer in offers.make(:shift([dancer]), goal, current) { current.add(goal, offer.group) }
  }

  current.add_stragglers(goal)
  current
}
