// Arranges a formation in which some dancers may be named. A named dancer's mark is seldom right on
// a figure, so it leaves a hole in one, and misleads whoever would have copied it. No one way round
// that is always short, so three are tried.
import ./arranger
import ./draft { Draft, Goal }
import ./geometry { Curve, Point, Row }
import ./offers { Lead }
import ./plan { Group, Original, Shape }
import ./show { Dancer, Mark }

pub fn arrange(goal: Goal, take leads: List<Lead>) -> Draft {
  blank = Draft(goal)
  named = blank.ready().filter(dancer => goal.is_named[dancer])
  if named.is_empty() { return arranger.arrange(blank, goal, leads) }

  ordinary = arranger.arrange(blank, goal.without_names(), leads)
  astray = named.filter(dancer => ordinary.placed[dancer] != goal.intended[dancer])
  if astray.is_empty() { return ordinary }

  // Once the named dancers are placed, the rosters of the others close up over them.
  var named_first = copy blank
  add_listed(edit named_first, goal, named, goal.intended)
  drafts: List<Draft> = [
    arranger.arrange(blank, goal, leads),
    arranger.arrange(named_first, goal, leads),
    mend(ordinary, goal, astray),
  ]

  drafts.min_by(finished => finished.bits) else panic("there are three drafts")
}

// Gives those who are astray their very marks, and keeps as much of the ordinary draft as it can.
// Marks near the edge of the tolerance may suit its figures, and none that's fitted afresh.
fn mend(ordinary: Draft, goal: Goal, astray: [Dancer]) -> Draft {
  marks = ordinary.marks()
  var current = Draft(goal)
  add_listed(edit current, goal, astray, goal.intended)

  // These stand where they would have, so that the rest of a repeat can carry on from them.
  add_listed(edit current, goal, followers(ordinary.groups, Set.of(astray)), marks)
  for group in ordinary.groups {
    for piece in remains_of(group, current, goal, marks) {
      add_if_it_fits(edit current, goal, piece)
    }

    add_listed(edit current, goal, group.members.filter(member => current.is_ready(member)), marks)
  }

  current.add_stragglers(goal)
  current
}

// Returns the other dancers who copy these ones' marks, within the formation.
fn followers(groups: [Group], dancers: Set<Dancer>) -> List<Dancer> {
  var found = List<Dancer>()
  for group in groups {
    :copied(Original { back: 0, sources, .. }) = group.shape else continue
    for at, member in group.members {
      if dancers.has(sources[at]) and not dancers.has(member) { found.push(member) }
    }
  }

  found.sorted()
}

// Returns groups for the members who aren't placed yet, or for most of them.
fn remains_of(group: Group, current: Draft, goal: Goal, marks: [Mark]) -> List<Group> {
  left = show.everyone(group.members.size).filter(at => current.is_ready(group.members[at]))
  if left.size == group.members.size { return [group] }
  match group.shape {
    :stragglers(_) => []
    :along(curve, _) => pieces_of(curve, group.members, current, goal.retracing(marks))
    :copied(original) => {
      shape = Shape.copied(Original { ..original, sources: left.map(at => original.sources[at]) })
      [Group { members: left.map(at => group.members[at]), shape }]
    }
  }
}

// A curve is cut at each member who's placed already. A ring's first cut only opens it.
fn pieces_of(curve: Curve, members: [Dancer], current: Draft, retracing: Goal) -> List<Group> {
  first_cut = members.find_where(member => not current.is_ready(member)) else panic("one is placed")
  start = if curve is :arc(arc) and arc.is_ring() { first_cut } else { 0 }
  offers.make(:chain(members[start..] + members[..start]), retracing, current)
    .map(offer => offer.group)
}

// Lists the members' marks in this formation. Any two marks are also the ends of a row, which often
// takes fewer bits.
fn add_listed(edit current: Draft, goal: Goal, members: [Dancer], formation: [Mark]) {
  marks = members.map(member => formation[member])
  var group = Group { members, shape: :stragglers(marks) }
  if marks is [a, b] {
    row = Row { first: Point { x: a.x, y: a.y }, span: Point { x: b.x - a.x, y: b.y - a.y } }
    pair = Group { members, shape: :along(:row(row), [1]) }
    if current.price(goal, pair) < current.price(goal, group) { group = pair }
  }

  add_if_it_fits(edit current, goal, group)
}

// A group that kept its spacing from a dancer's ordinary mark may be too close to the exact one.
fn add_if_it_fits(edit current: Draft, goal: Goal, group: Group) {
  if not group.members.is_empty() and current.misfits(goal, group).is_empty() {
    current.add(goal, group)
  }
}
