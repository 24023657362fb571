// Searches for a short revision. Nothing is proved of this, so what it returns has to go through
// `coder.encode_revision`.
import ./arranger
import ./draft { Draft, Goal }
import ./offers
import ./plan { Group, Plan }
import ./reservation { Reservation }
import ./revision
import ./sheet { Sheet }
import ./show { Rules, Show }
import ./typing

pub fn propose(written: Sheet, asked: Rules, held: Show) -> Text {
  proved require show.is_valid(held)

  rules = Rules { ..asked, is_rounded: written.is_rounded }
  Show { dancers, formations, marks: intended } = written.routine
  var groups = List<List<Group>>(), earlier = revision.sent_originals(held, dancers)
  for f, formation in formations {
    sent = held.marks_for(formation, dancers)
    earlier.push(revision.as_original(sent))
    reserved = Reservation(rules, written.rows[f], sent)
    if reserved.kept.all(mark => mark is not none) {
      groups.push([])
      continue
    }

    chosen = describe(Goal(rules, intended[f], earlier, reserved))
    groups.push(chosen.groups)
    earlier[earlier.size - 1] = chosen.marks()
  }

  typing.spell(revision.write_patch(held, Plan { dancers, formations, groups }))
}

// More marks than this are nearly always shorter if they're listed together.
const max_nudges = 8

fn describe(goal: Goal) -> Draft {
  arranged = arranger.arrange(goal, [])
  if Draft(goal).ready().size > max_nudges { return arranged }
  nudged = one_by_one(goal)
  if nudged.bits < arranged.bits { nudged } else { arranged }
}

// Says how far each dancer moves from the sent mark. That's the shorter way for a few marks that
// are far from the origin, or have little tolerance.
fn one_by_one(goal: Goal) -> Draft {
  var current = Draft(goal)
  for dancer in current.ready() {
    current.add(goal, offers.nudge(dancer, goal, current) else continue)
  }

  current.add_stragglers(goal)
  current
}
