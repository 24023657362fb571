// Decides the order in which a formation's dancers are placed. A repeat, which copies part of its
// own formation, has to be held back until its sources have their marks. That may break up other
// groups, so it's kept only if the whole formation comes out shorter.
import cores
import ./chooser
import ./copy_search { Likeness }
import ./draft { Draft, Goal }
import ./format
import ./geometry
import ./offers { Pattern, Offer }
import ./plan { Group, Original }
import ./show { Dancer }

const trials_per_round = 4

// Places everyone whom the starting draft has left waiting.
pub fn arrange(start: Draft, goal: Goal, take patterns: List<Pattern>) -> Draft {
  var untried = List<Likeness>(), others = List<Pattern>()
  for pattern in take patterns {
    if pattern is :likeness(likeness) and likeness.back == 0 {
      untried.push(likeness)
    } else {
      others.push(pattern)
    }
  }

  var opening = cores.map(others, pattern => offers.make(pattern, goal, start)).join([])
  opening.retain(offer => offer.saving(goal) > 0)

  var kept = List<Likeness>(), held = Set<Dancer>()
  var best = chooser.place_ready_on_two_cores(start, goal, opening)
  loop {
    repeats = take_most_promising(edit untried, goal, best, held.keys())
    trials = cores.map(repeats, repeat => place_in_stages(start, goal, opening, kept + [repeat]))
    winner = trials.find_min_by(trial => trial.bits) else return best
    if trials[winner].bits >= best.bits { return best }
    for at, trial in trials {
      if at != winner and trial.bits < best.bits { untried.push(repeats[at]) }
    }

    best = trials[winner]
    kept.push(repeats[winner])

    // Any later repeat is placed before this one, so it has to do without these dancers.
    held.extend(repeats[winner].members())
    for edit repeat in untried {
      repeat.pairs.retain(pair => not held.has(pair.member) and not held.has(pair.source))
    }
  }
}

// Places those who are in no repeat, and then the repeats from last to first.
fn place_in_stages(
  take current: Draft,
  goal: Goal,
  opening: [Offer],
  repeats: [Likeness],
) -> Draft {
  for repeat in repeats { current.hold(repeat.members()) }
  current = chooser.place_ready(current, goal, opening)
  for repeat in reverse repeats {
    current.release(repeat.members())
    current =
      chooser.place_ready(current, goal, offers.make(:likeness(repeat), goal, current) + opening)
  }

  current
}

fn take_most_promising(
  edit untried: List<Likeness>,
  goal: Goal,
  best: Draft,
  held: [Dancer],
) -> List<Likeness> {
  untried.retain(repeat => repeat.pairs.size >= offers.min_members)
  var promises = cores.map(untried, repeat => promise(repeat, goal, best, held))
  var chosen = List<Likeness>()
  while chosen.size < trials_per_round and promises.find_max_by(bits => bits) is some(at) {
    if promises.swap_remove(at) <= 0.0 { break }
    chosen.push(untried.swap_remove(at))
  }

  chosen
}

// Returns what a repeat's members cost in the best draft, less what they would if its transform
// were the cheapest there is.
fn promise(repeat: Likeness, goal: Goal, best: Draft, held: [Dancer]) -> F64 {
  original = Original { back: 0, sources: repeat.sources(), transform: geometry.unchanged }
  group = Group { members: repeat.members(), shape: :copied(original) }
  price = format.price(group, (group.members + held).sorted(), goal.context())
  group.members.map(member => best.shares[member]).sum() - F64(price)
}
