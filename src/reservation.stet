// Decides whose marks a revision changes, and holds a mark for each of them that keeps every rule.
// The search may then give them others that take fewer bits.
import math { tau }
import ./precise { are_spaced, is_near }
import ./sheet { Row }
import ./show { Dancer, Mark, Rules }
import ./staying

pub type Reservation {
  pub readonly meant: List<Row>,
  pub readonly marks: List<Mark>,

  // The sent marks that stay.
  pub readonly kept: List<Mark?>,

  // For each dancer, the sent marks of those who had to move only to keep their distance from it.
  displaced: List<List<(Dancer, Mark)>>,
}

pub fn Reservation.new(rules: Rules, meant: [Row], sent: [Mark?]) -> Reservation {
  marks = staying.settle(rules, meant, sent, make_room(rules, meant, sent))
  var kept: List<Mark?> = List.filled(meant.size, none)
  var displaced = List.filled(meant.size, List<(Dancer, Mark)>())
  for dancer in show.everyone(meant.size) {
    mark = staying.if_near(rules, meant[dancer], sent[dancer]) else continue
    if staying.blocker(rules, meant, marks, dancer, mark) is some(other) {
      displaced[other].push((dancer, mark))
    } else {
      kept[dancer] = mark
    }
  }

  Reservation { meant, marks, kept, displaced }
}

// Whether the dancer may have this mark in place of the reserved one. Any of the neighbors who
// aren't placed yet are taken to have theirs.
pub fn Reservation.allows(
  self,
  rules: Rules,
  dancer: Dancer,
  mark: Mark,
  neighbors: [Dancer],
  placed: [Mark?],
) -> Bool {
  is_near(rules, @meant[dancer], mark)
    and @still_displaces(rules, dancer, mark)
    and neighbors.all(other => {
      are_spaced(rules, @meant[dancer], mark, @meant[other], placed[other] else @marks[other])
    })
}

// Whether those whom a dancer displaced would still have to move, if it were given this mark.
fn Reservation.still_displaces(self, rules: Rules, dancer: Dancer, mark: Mark) -> Bool {
  @displaced[dancer].all(
    ((other, sent)) => not are_spaced(rules, @meant[other], sent, @meant[dancer], mark)
  )
}

// Returns marks that keep the rules. Whoever has to move steps round the others if that's possible,
// and otherwise takes the nearest millimetre and sends them away. Two dancers may always have their
// nearest millimetres, so each does that at most once.
fn make_room(rules: Rules, meant: [Row], sent: [Mark?]) -> List<Mark> {
  var floor = Floor { rules, meant, marks: List.filled(meant.size, none) }, waiting = List<Dancer>()
  cast = show.everyone(meant.size)
  for dancer in cast {
    if sent[dancer] is some(mark) and floor.has_room(dancer, mark) {
      floor.marks[dancer] = mark
    } else {
      waiting.push(dancer)
    }
  }

  while waiting.pop() is some(dancer) {
    nearest = meant[dancer].mark
    mark = marks_around(nearest, rules).first_where(choice => floor.has_room(dancer, choice))
      else nearest
    for other in cast.filter(other => floor.is_in_the_way(other, dancer, mark)) {
      floor.marks[other] = none
      waiting.push(other)
    }

    floor.marks[dancer] = mark
  }

  floor.marks.map(mark => mark else panic("nobody is left waiting"))
}

// Those who are waiting have no mark.
data Floor { rules: Rules, meant: [Row], marks: List<Mark?> }

fn Floor.has_room(self, dancer: Dancer, mark: Mark) -> Bool {
  is_near(@rules, @meant[dancer], mark)
    and @marks.size.all_below(other => not @is_in_the_way(other, dancer, mark))
}

fn Floor.is_in_the_way(self, other: Size, dancer: Dancer, mark: Mark) -> Bool {
  @marks[other] is some(theirs)
    and not are_spaced(@rules, @meant[dancer], mark, @meant[other], theirs)
}

const rings = 4
const directions = 16

// Returns the mark itself, and then wider and wider rings round it, out to the tolerance.
fn marks_around(center: Mark, rules: Rules) -> List<Mark> {
  var marks: List<Mark> = [center]
  for ring in 1..=rings {
    radius = F64(rules.leeway() * ring / rings)
    for direction in 0..directions {
      angle = tau * F64(direction) / F64(directions)
      across = (radius * angle.cos()).trunc().to_int() else panic("the radius is finite")
      along = (radius * angle.sin()).trunc().to_int() else panic("the radius is finite")
      marks.push(Mark.at(center.x + across, center.y + along) else continue)
    }
  }

  marks
}
