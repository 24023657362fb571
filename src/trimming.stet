// Cuts a group down to some of its members, who keep their marks.
import ./geometry { Arc, Curve, Gap, full_turn, row_between }
import ./plan { Group, Original, Shape }
import ./vector

// Returns a group that gives the same marks to just the members at these positions.
pub fn part_of(group: Group, positions: [Size]) -> Group? {
  if positions.is_empty() { return none }
  if positions.size == group.members.size { return group }
  shape: Shape = match group.shape {
    :stragglers(marks) => :stragglers(positions.map(at => marks[at]))
    :along(curve, gaps) => try part_along(curve, gaps, positions)
    :copied(original) =>
      :copied(Original { ..original, sources: positions.map(at => original.sources[at]) })
  }

  Group { members: positions.map(at => group.members[at]), shape }
}

// The marks may be rounded differently if the curve loses an end. On a ring, the positions may go
// past the last and on from the first.
fn part_along(curve: Curve, gaps: [Gap], positions: [Size]) -> Shape? {
  if positions.size < 2 { return none }
  var all_stops: List<Int> = [0]
  for at, gap in gaps { all_stops.push(all_stops[at] + gap) }
  total = all_stops[gaps.size]
  stops = positions.map(at => all_stops[at] + if at < positions[0] { total + 1 } else { 0 })
  var part_gaps = List<Gap>()
  for at in 1..stops.size { part_gaps.push(try Gap.of(stops[at] - stops[at - 1])) }

  (from, to) = (stops[0], stops[stops.size - 1])
  match curve {
    :row(_) =>
      :along(:row(row_between(try curve.mark(from, total), try curve.mark(to, total))), part_gaps)
    :arc(arc) => {
      step = F64(arc.sweep) / F64(if arc.is_ring() { total + 1 } else { total })
      start = (arc.start + try vector.round_to(step * F64(from), 1)).floor_mod(full_turn)
      sweep = try vector.round_to(step * F64(to - from), 1)
      :along(:arc(Arc { ..arc, start, sweep }), part_gaps)
    }
  }
}
