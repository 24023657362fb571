// Decides whose marks a revision changes, and holds a mark for each of them that keeps every rule.
// The search may then give them others that take fewer bits.
import math { tau }
import ./precise { are_spaced, is_near }
import ./rounded { Allowance }
import ./sheet { Row }
import ./show { Dancer, Distance, Mark, Rules }
import ./staying
import ./vector { Vector }

pub type Reservation {
  pub readonly meant: List<Row>,
  pub readonly marks: List<Mark>,

  // The sent marks that stay.
  pub readonly kept: List<Mark?>,

  // For each dancer, the sent marks of those who had to move only to keep their distance from it.
  displaced: List<List<(Dancer, Mark)>>,
}

pub fn Reservation.new(allowance: Allowance, meant: [Row], sent: [Mark?]) -> Reservation {
  rules = allowance.rules
  marks = with_fewest_moves(allowance, meant, sent)
  var kept: List<Mark?> = List.filled(meant.size, none)
  var displaced = List.filled(meant.size, List<(Dancer, Mark)>())
  for dancer in show.everyone(meant.size) {
    mark = staying.if_near(rules, meant[dancer], sent[dancer]) else continue
    if staying.blocker(rules, meant, marks, dancer, mark) is some(other) {
      displaced[other].push((dancer, mark))
    } else {
      kept[dancer] = mark
    }
  }

  Reservation { meant, marks, kept, displaced }
}

// Whether it suits the others for the dancer to have this mark in place of the reserved one. Any of
// the neighbors who aren't placed yet are taken to have theirs.
pub fn Reservation.suits_others(
  self,
  rules: Rules,
  dancer: Dancer,
  mark: Mark,
  neighbors: [Dancer],
  placed: [Mark?],
) -> Bool {
  @still_displaces(rules, dancer, mark) and neighbors.all(other => {
    are_spaced(rules, @meant[dancer], mark, @meant[other], placed[other] else @marks[other])
  })
}

// Whether those whom a dancer displaced would still have to move, if it were given this mark.
fn Reservation.still_displaces(self, rules: Rules, dancer: Dancer, mark: Mark) -> Bool {
  @displaced[dancer].all(
    ((other, sent)) => not are_spaced(rules, @meant[other], sent, @meant[dancer], mark)
  )
}

// In a tight figure, a dancer who jumps to the nearest millimetre may push neighbors two ways, so
// the moves spread, where sliding passes a push along one line. In a crush, jumping may move fewer.
fn with_fewest_moves(allowance: Allowance, meant: [Row], sent: [Mark?]) -> List<Mark> {
  rules = allowance.rules
  jumped = staying.settle(rules, meant, sent, make_room(allowance, meant, sent, max_slides: 0))
  if pushed_count(rules, meant, sent, jumped) == 0 { return jumped }

  // A dancer may be pushed along a row, and then along a column.
  slid = staying.settle(rules, meant, sent, make_room(allowance, meant, sent, max_slides: 2))
  if pushed_count(rules, meant, sent, slid) < pushed_count(rules, meant, sent, jumped) {
    slid
  } else {
    jumped
  }
}

// Counts those who move only to keep their distance.
fn pushed_count(rules: Rules, meant: [Row], sent: [Mark?], marks: [Mark]) -> Int {
  show.everyone(meant.size).count(dancer => {
    staying.if_near(rules, meant[dancer], sent[dancer]) is some(mark) and mark != marks[dancer]
  })
}

// Returns marks that keep the rules. Whoever has to move steps round the others if that's possible.
// Otherwise it slides away from whoever pushed it or takes the nearest millimetre, and sends away
// those in its way. Nobody is sent away from the nearest millimetre, so this comes to an end.
fn make_room(allowance: Allowance, meant: [Row], sent: [Mark?], max_slides: Int) -> List<Mark> {
  var floor = Floor {
    rules: allowance.rules,
    leeway: allowance.leeway(),
    meant,
    marks: List.filled(meant.size, none),
  }

  var waiting = List<Mover>(), push_counts = List.filled(meant.size, 0)
  for dancer in show.everyone(meant.size) {
    if sent[dancer] is some(mark) and floor.has_room(dancer, mark) {
      floor.marks[dancer] = mark
    } else {
      waiting.push(Mover { dancer, slides: [] })
    }
  }

  while waiting.pop() is some(Mover { dancer, slides }) {
    mark = floor.least_disturbing(dancer, slides)
    in_the_way = floor.in_the_way(dancer, mark)
    floor.marks[dancer] = mark
    for other in in_the_way {
      push_counts[other] += 1
      may_slide = push_counts[other] <= max_slides
      waiting.push(Mover {
        dancer: other,
        slides: if may_slide { floor.slides(other, dancer) } else { [] },
      })

      floor.marks[other] = none
    }
  }

  floor.marks.map(mark => mark else panic("nobody is left waiting"))
}

data Mover { dancer: Dancer, slides: List<Mark> }

// Those who are waiting have no mark.
data Floor { rules: Rules, leeway: Distance, meant: [Row], marks: List<Mark?> }

fn Floor.least_disturbing(self, dancer: Dancer, slides: [Mark]) -> Mark {
  nearest = @meant[dancer].mark
  if marks_around(nearest, @leeway).first_where(choice => @has_room(dancer, choice)) is some(free) {
    return free
  }

  var choices = slides.filter(slide => {
    @in_the_way(dancer, slide).all(other => @marks[other] != @meant[other].mark)
  })

  choices.push(nearest)
  choices.min_by(choice => @in_the_way(dancer, choice).size) else panic("the nearest is a choice")
}

// Returns marks that are just clear of the pusher, along the line that joins the two in the sheet.
fn Floor.slides(self, dancer: Dancer, pusher: Dancer) -> List<Mark> {
  (some(mine), some(theirs)) = (@marks[dancer], @marks[pusher]) else panic("both have marks")
  line = vector.of(@meant[dancer].mark).minus(vector.of(@meant[pusher].mark))
  (heading, gap) = (line.scaled(1.0 / line.length()), min(line.length(), F64(@rules.spacing)))
  offset = vector.of(mine).minus(vector.of(theirs))
  distance = (gap * gap - heading.cross(offset).powi(2)).sqrt() - heading.dot(offset)
  marks_beside(vector.of(mine).plus(heading.scaled(distance))).filter(mark => {
    is_near(@rules, @meant[dancer], mark) and not @is_in_the_way(pusher, dancer, mark)
  })
}

// Returns the whole millimetres round a point. There are none if it's NaN, or off the floor.
fn marks_beside(point: Vector) -> List<Mark> {
  var marks = List<Mark>()
  for x in [point.x.floor(), point.x.ceil()] {
    for y in [point.y.floor(), point.y.ceil()] {
      (some(across), some(along)) = (x.to_int(), y.to_int()) else continue
      marks.push_unique(Mark.at(across, along) else continue)
    }
  }

  marks
}

fn Floor.in_the_way(self, dancer: Dancer, mark: Mark) -> List<Dancer> {
  show.everyone(@marks.size).filter(other => @is_in_the_way(other, dancer, mark))
}

fn Floor.has_room(self, dancer: Dancer, mark: Mark) -> Bool {
  is_near(@rules, @meant[dancer], mark)
    and @marks.size.all_below(other => not @is_in_the_way(other, dancer, mark))
}

fn Floor.is_in_the_way(self, other: Size, dancer: Dancer, mark: Mark) -> Bool {
  @marks[other] is some(theirs)
    and not are_spaced(@rules, @meant[dancer], mark, @meant[other], theirs)
}

const rings = 4
const directions = 16

// Returns the mark itself, and then wider and wider rings round it, out to the leeway.
fn marks_around(center: Mark, leeway: Distance) -> List<Mark> {
  var marks: List<Mark> = [center]
  for ring in 1..=rings {
    radius = F64(leeway * ring / rings)
    for direction in 0..directions {
      angle = tau * F64(direction) / F64(directions)
      across = (radius * angle.cos()).trunc().to_int() else panic("the radius is finite")
      along = (radius * angle.sin()).trunc().to_int() else panic("the radius is finite")
      marks.push(Mark.at(center.x + across, center.y + along) else continue)
    }
  }

  marks
}
