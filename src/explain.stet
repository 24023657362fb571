// Says in words how a code describes each formation, and where its bits go.
import ./format { Context }
import ./geometry { Point, Transform, same_size }
import ./plan { Group, Original, Plan }
import ./sheet { metres }
import ./show { Dancer }

type Thousandths = Decimal(3)

pub fn report(planned: Plan) -> Text {
  var text = ""
  for at, groups in planned.groups {
    text.add("formation {planned.formations[at]}\n")
    context = Context { cast_size: planned.dancers.size, formations_before: at }
    var waiting = show.everyone(planned.dancers.size)
    for group in groups {
      bits = "{format.price(group, waiting, context)}".pad_start(6)
      text.add(
        "{bits} bits  {names(group.members, planned)}: {group.shape.title()}{details(group, at, planned)}\n"
      )
      format.remove_members(edit waiting, group.members)
    }
  }

  text
}

// Returns the dancers' numbers in order, with runs shortened, as in "1-20 25 40-31".
fn names(dancers: [Dancer], planned: Plan) -> Text {
  numbers = dancers.map(dancer => planned.dancers[dancer])
  var runs = List<Text>(), start = 0
  for at, number in numbers {
    if numbers.get(at + 1) is some(next) and (next - number).abs() == 1 { continue }
    runs.push(if start == at { "{number}" } else { "{numbers[start]}-{number}" })
    start = at + 1
  }

  runs.join(" ")
}

fn details(group: Group, formation: Size, planned: Plan) -> Text {
  match group.shape {
    :stragglers(_) => ""
    :along(:row(row), _) => {
      " from {place(row.first)} to {coordinates(row.first.x + row.span.x, row.first.y + row.span.y)}"
    }
    :along(:arc(arc), _) => {
      angles = "from {decimal(arc.start)}° through {decimal(arc.sweep)}°"
      " of radius {metres(arc.radius)} about {place(arc.center)}, {angles}"
    }
    :copied(original) =>
      " of {origin(original, group.members, formation, planned)}{steps(original.transform)}"
  }
}

fn origin(original: Original, members: [Dancer], formation: Size, planned: Plan) -> Text {
  if original.back == 0 { return names(original.sources, planned) }
  earlier = "formation {planned.formations[formation - original.back]}"
  if original.sources == members {
    earlier
  } else {
    "{names(original.sources, planned)} in {earlier}"
  }
}

fn steps(transform: Transform) -> Text {
  var text = ""
  if transform.turn != 0 { text.add(", turned {decimal(transform.turn)}°") }
  if transform.scale != same_size { text.add(", scaled by {decimal(transform.scale)}") }
  if transform.shift != geometry.unchanged.shift { text.add(", moved by {place(transform.shift)}") }
  text
}

fn place(point: Point) -> Text { coordinates(point.x, point.y) }
fn coordinates(x: Int, y: Int) -> Text { "({metres(x)}, {metres(y)})" }

fn decimal(thousandths: Int) -> Text {
  Thousandths.units(thousandths).text().without_trailing_zeros()
}
