// Arranges a formation in which some dancers may be named. A named dancer's mark is seldom right on
// a figure, so it leaves a hole in one, and misleads whoever would have copied it. No one way round
// that is always short, so three are tried.
import ./arranger
import ./draft { Draft, Goal }
import ./geometry { row_between }
import ./offers { Pattern }
import ./plan { Group, Original }
import ./show { Dancer, Mark }
import ./trimming

pub fn arrange(goal: Goal, take patterns: List<Pattern>) -> Draft {
  blank = Draft(goal)
  named = blank.ready().filter(dancer => goal.is_named[dancer])
  if named.is_empty() { return arranger.arrange(blank, goal, patterns) }

  ordinary = arranger.arrange(blank, goal.without_names(), patterns)
  if named.all(dancer => ordinary.placed[dancer] == goal.intended[dancer]) { return ordinary }

  // Once the named dancers are placed, the rosters of the others close up over them.
  var named_first = copy blank
  add_listed(edit named_first, goal, named, goal.intended)
  drafts: List<Draft> = [
    arranger.arrange(blank, goal, patterns),
    arranger.arrange(named_first, goal, patterns),
    mend(ordinary.groups, ordinary.marks(), goal),
  ]

  drafts.min_by(finished => finished.bits) else panic("there are three drafts")
}

// Gives the named dancers their very marks, and keeps as much as it can of the groups and marks
// that were chosen without names. Marks near the edge of the tolerance may suit those figures, and
// none that's fitted afresh.
pub fn mend(groups: [Group], marks: [Mark], goal: Goal) -> Draft {
  var current = Draft(goal)
  astray = current.ready()
    .filter(dancer => goal.is_named[dancer] and marks[dancer] != goal.intended[dancer])
  add_listed(edit current, goal, astray, goal.intended)

  // These stand where they would have, so that the rest of a repeat can carry on from them.
  add_listed(edit current, goal, followers(groups, Set.of(astray)), marks)
  for group in groups { current = with_remains(current, goal, group, marks) }
  current.add_stragglers(goal)
  current
}

// Returns the other dancers who copy these ones' marks, within the formation.
fn followers(groups: [Group], dancers: Set<Dancer>) -> List<Dancer> {
  var found = List<Dancer>()
  for group in groups {
    :copied(Original { back: 0, sources, .. }) = group.shape else continue
    for at, member in group.members {
      if dancers.has(sources[at]) and not dancers.has(member) { found.push(member) }
    }
  }

  found.sorted()
}

// A curve either skips the members who are placed already, or is cut at each of them.
fn with_remains(take current: Draft, goal: Goal, group: Group, marks: [Mark]) -> Draft {
  runs = waiting_runs(group, current)
  whole: List<List<Size>> = [runs.join([])]
  if runs.size < 2 or group.shape is not :along(_, _) {
    return with_parts(current, goal, group, whole, marks)
  }

  drafts = [whole, runs].map(parts => with_parts(current, goal, group, parts, marks))
  drafts.min_by(next => next.bits_with_stragglers(goal)) else panic("there are two drafts")
}

// Returns the positions in the group of those who aren't placed yet. A ring's first cut only opens
// it.
fn waiting_runs(group: Group, current: Draft) -> List<List<Size>> {
  is_ring = group.shape is :along(:arc(arc), _) and arc.is_ring()
  first_cut = group.members.find_where(member => not current.is_ready(member))
  start = if is_ring and first_cut is some(at) { at } else { 0 }
  positions: List<Size> =
    List.filled_by(group.members.size, at => (start + at) % group.members.size)
  var runs = List<List<Size>>()
  for run in positions.split_where(at => not current.is_ready(group.members[at])) {
    if not run.is_empty() { runs.push(run) }
  }

  runs
}

// Adds a part of the group for each list of positions, and lists whoever is left. A part loses any
// members whom it no longer suits, as when their sources' marks have been mended.
fn with_parts(
  take current: Draft,
  goal: Goal,
  group: Group,
  parts: [List<Size>],
  marks: [Mark],
) -> Draft {
  for positions in parts {
    var left = copy positions
    while trimming.part_of(group, left) is some(part) {
      misfits = Set.of(current.misfits(goal, part))
      if misfits.is_empty() {
        current.add(goal, part)
        break
      }

      left.retain(at => not misfits.has(group.members[at]))
    }
  }

  add_listed(edit current, goal, group.members, marks)
  current
}

// Lists this formation's marks for those of the dancers who aren't placed yet. Any two marks are
// also the ends of a row, which often takes fewer bits.
fn add_listed(edit current: Draft, goal: Goal, dancers: [Dancer], formation: [Mark]) {
  members = dancers.filter(dancer => current.is_ready(dancer))
  marks = members.map(member => formation[member])
  var group = Group { members, shape: :stragglers(marks) }
  if marks is [a, b] {
    pair = Group { members, shape: :along(:row(row_between(a, b)), [1]) }
    if current.price(goal, pair) < current.price(goal, group) { group = pair }
  }

  // An ordinary mark that kept its spacing from a dancer's may be too close to the exact one.
  if not members.is_empty() and current.misfits(goal, group).is_empty() { current.add(goal, group) }
}
