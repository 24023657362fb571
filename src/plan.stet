// A show as a code describes it, and how that expands into marks.
import ./bits { Malformed }
import ./geometry { Curve, Gap, GapTotal }
import ./show { Dancer, Mark, Number, Show }

pub type Shape =
  | stragglers(List<Mark>)
  | along(Curve, gaps: List<Gap>)  // There's a gap between each member and the next.

// The members take the shape's marks in order.
pub data Group { members: List<Dancer>, shape: Shape }

// `groups[f]` describes `formations[f]`, and has each dancer exactly once.
pub data Plan { dancers: List<Number>, formations: List<Number>, groups: List<List<Group>> }

// Returns each member's mark, or none if it would be off the floor.
pub fn Group.marks(self) -> List<Mark?> {
  match @shape {
    :stragglers(marks) => marks.map(mark => some(mark))
    :along(curve, gaps) => marks_along(curve, gaps)
  }
}

fn marks_along(curve: Curve, gaps: [Gap]) -> List<Mark?> {
  var stops: List<GapTotal> = [0], total = 0
  for gap in gaps {
    total += gap
    stops.push(total)
  }

  stops.map(passed => curve.mark(passed, total))
}

pub fn Shape.title(self) -> Str {
  match self {
    :stragglers(_) => "stragglers"
    :along(:row(_), gaps) => if are_even(gaps) { "row" } else { "uneven row" }
    :along(:arc(arc), _) if arc.is_ring() => "ring"
    :along(:arc(_), gaps) => if are_even(gaps) { "arc" } else { "uneven arc" }
  }
}

pub fn are_even(gaps: [Gap]) -> Bool { gaps.all(gap => gap == 1) }

pub fn Plan.expand(self) -> Show fails Malformed {
  var earlier = List<List<Mark>>()
  for groups in @groups {
    var placed: List<Mark?> = List.filled(@dancers.size, none)
    for group in groups {
      for at, mark in group.marks() {
        if mark is none or placed[group.members[at]] is not none { fail Malformed {} }
        placed[group.members[at]] = mark
      }
    }

    earlier.push(placed.map(mark => mark else fail Malformed {}))
  }

  Show { dancers: @dancers, formations: @formations, marks: earlier }
}
