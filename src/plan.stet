// A show as a code describes it, and how that expands into marks.
import ./bits { Malformed }
import ./geometry { Curve, Gap, GapTotal, Transform }
import ./show { Dancer, Mark, Number, Show }

pub type Shape =
  | stragglers(List<Mark>)
  | along(Curve, gaps: List<Gap>)  // There's a gap between each member and the next.
  | copied(Original)

// Each member takes the transformed mark of one source, from `back` formations ago. If that's 0,
// the source has to be placed already, perhaps as an earlier member of the same group. So one
// group can repeat a row into a block, or a spoke into a wheel.
pub data Original { back: Size, sources: List<Dancer>, transform: Transform }

// The members take the shape's marks in order.
pub data Group { members: List<Dancer>, shape: Shape }

// `groups[f]` describes `formations[f]`, and has each dancer exactly once.
pub data Plan { dancers: List<Number>, formations: List<Number>, groups: List<List<Group>> }

pub fn members_of(groups: [Group]) -> List<Dancer> {
  groups.flat_map(group => group.members).sorted()
}

// Returns each member's mark, or none if it's off the floor or has no source. `placed` has the
// marks that this formation's earlier groups gave.
pub fn Group.marks(self, earlier: [List<Mark>], placed: [Mark?]) -> List<Mark?> {
  match @shape {
    :stragglers(marks) => marks.map(mark => some(mark))
    :along(curve, gaps) => marks_along(curve, gaps)
    :copied(original) if original.back == 0 => repeated_marks(original, @members, placed)
    :copied(original) => {
      formation = earlier[earlier.size - original.back]
      original.sources.map(source => original.transform.apply(formation[source]))
    }
  }
}

fn repeated_marks(original: Original, members: [Dancer], placed: [Mark?]) -> List<Mark?> {
  var known = copy placed
  for at, source in original.sources {
    known[members[at]] = if known[source] is some(mark) {
      original.transform.apply(mark)
    } else {
      none
    }
  }

  members.map(member => known[member])
}

fn marks_along(curve: Curve, gaps: [Gap]) -> List<Mark?> {
  require 0 < gaps.size <= show.max_dancers
  claim never panics
  claim result.size == gaps.size + 1

  var stops: List<GapTotal> = [0], total = 0
  for gap in gaps {
    total += gap
    stops.push(total)
  }

  stops.map(passed => curve.mark(passed, total))
}

pub fn Shape.title(self) -> Str {
  match self {
    :stragglers(_) => "stragglers"
    :along(:row(_), gaps) => if are_even(gaps) { "row" } else { "uneven row" }
    :along(:arc(arc), _) if arc.is_ring() => "ring"
    :along(:arc(_), gaps) => if are_even(gaps) { "arc" } else { "uneven arc" }
    :copied(original) => if original.transform.is_mirrored { "mirror" } else { "copy" }
  }
}

pub fn are_even(gaps: [Gap]) -> Bool { gaps.all(gap => gap == 1) }

// One group has the whole cast in order, as stragglers.
pub spec fn is_listing(groups: [Group], cast_size: Int) -> Bool {
  groups.size == 1
    and groups[0].members == range_list(0, cast_size)
    and groups[0].shape is :stragglers(marks)
    and marks.size == cast_size
}

pub spec fn listed_marks(groups: [Group]) -> [Mark] {
  if groups.size > 0 and groups[0].shape is :stragglers(marks) { marks } else { [] }
}

pub fn Plan.expand(self) -> Show fails Malformed {
  claim never panics
  claim if succeeds {
    result.dancers == @dancers
      and result.formations == @formations
      and result.marks.size == @groups.size
      and every marks in result.marks { marks.size == @dancers.size }
  }

  claim if @dancers.size <= show.max_dancers
      and every groups in @groups { is_listing(groups, @dancers.size) } {
    succeeds and every f, groups in @groups { result.marks[f] == listed_marks(groups) }
  }

  var earlier = List<List<Mark>>()
  for groups in @groups {
    earlier.push(expand_formation(groups, earlier, List.filled(@dancers.size, none)))
  }

  Show { dancers: @dancers, formations: @formations, marks: earlier }
}

// The groups have to place everyone whose mark isn't kept, and nobody else.
pub fn expand_formation(groups: [Group], earlier: [List<Mark>], kept: [Mark?]) -> List<Mark> {
  proved require every marks in earlier { marks.size == kept.size }
  spec lists_everyone = is_listing(groups, kept.size) and every mark in kept { mark is none }
  claim never panics
  claim if succeeds { result.size == kept.size }
  claim if kept.size <= show.max_dancers and lists_everyone {
    succeeds and result == listed_marks(groups)
  }

  cast_size = kept.size
  if cast_size > show.max_dancers { fail Malformed {} }
  var placed = copy kept
  for done, group in groups {
    invariant if lists_everyone {
      every dancer in 0..cast_size {
        if done == 0 {
          placed[dancer] is none
        } else {
          placed[dancer] == listed_marks(groups)[dancer]
        }
      }
    }

    if not group.is_well_formed(cast_size, earlier.size) { fail Malformed {} }
    for at, mark in group.marks(earlier, placed) {
      invariant if lists_everyone {
        every dancer in 0..cast_size {
          if dancer < at {
            placed[dancer] == listed_marks(groups)[dancer]
          } else {
            placed[dancer] is none
          }
        }
      }

      if mark is none or placed[group.members[at]] is not none { fail Malformed {} }
      placed[group.members[at]] = mark
    }
  }

  placed.map(mark => mark else fail Malformed {})
}

// Whether the shape has a mark for each member, and names only dancers and formations that exist.
fn Group.is_well_formed(self, cast_size: Size, formations_before: Size) -> Bool {
  if @members.size > cast_size or not @members.all(member => member < cast_size) { return false }
  match @shape {
    :stragglers(marks) => marks.size == @members.size
    :along(_, gaps) => gaps.size > 0 and gaps.size == @members.size - 1
    :copied(original) => {
      original.back <= formations_before
        and original.sources.size == @members.size
        and original.sources.all(source => source < cast_size)
    }
  }
}
