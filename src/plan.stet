// A show as a code describes it, and how that expands into marks.
import ./bits { Malformed }
import ./show { Dancer, Mark, Number, Show }

pub type Shape = stragglers(List<Mark>)

// The members take the shape's marks in order.
pub data Group { members: List<Dancer>, shape: Shape }

// `groups[f]` describes `formations[f]`, and has each dancer exactly once.
pub data Plan { dancers: List<Number>, formations: List<Number>, groups: List<List<Group>> }

// Returns each member's mark.
pub fn Group.marks(self) -> List<Mark?> {
  match @shape {
    :stragglers(marks) => marks.map(mark => some(mark))
  }
}

pub fn Plan.expand(self) -> Show fails Malformed {
  var earlier = List<List<Mark>>()
  for groups in @groups {
    var placed: List<Mark?> = List.filled(@dancers.size, none)
    for group in groups {
      for at, mark in group.marks() {
        if mark is none or placed[group.members[at]] is not none { fail Malformed {} }
        placed[group.members[at]] = mark
      }
    }

    earlier.push(placed.map(mark => mark else fail Malformed {}))
  }

  Show { dancers: @dancers, formations: @formations, marks: earlier }
}
