// Says in words how a code and its revisions describe each formation, and where their bits go.
import ./format { Context }
import ./geometry { Curve, Point, Row, Transform, same_size }
import ./history { History }
import ./plan { Group, Original, Plan }
import ./reports
import ./sheet { metres }
import ./show { Dancer, Number }

type Thousandths = Decimal(3)

pub fn report(held: History) -> Text {
  var text = describe_code(held.code)
  for at, next in held.revisions {
    sent = if at == 0 { held.code } else { held.revisions[at - 1].planned }
    text.add("\nrevision {at + 1}\n")
    text.add(describe_numbers("dancers", sent.dancers, next.planned.dancers))
    text.add(describe_numbers("formations", sent.formations, next.planned.formations))
    text.add(match next.kind {
      :patch => describe_patch(next.planned, sent)
      :replacement => describe_code(next.planned)
    })
  }

  text
}

fn describe_numbers(title: Str, sent: [Number], revised: [Number]) -> Text {
  var text = ""
  if reports.dropped(title, sent, revised) is some(line) { text.add("{line}\n") }
  if reports.added(title, sent, revised) is some(line) { text.add("{line}\n") }
  text
}

// A formation that may be copied, and the dancers who have marks in it.
data Earlier { name: Text, cast: [Number] }

fn describe_code(planned: Plan) -> Text {
  var text = "", earlier = List<Earlier>()
  for at, formation in planned.formations {
    text.add(describe_formation(planned, at, earlier))
    earlier.push(Earlier { name: "formation {formation}", cast: planned.dancers })
  }

  text
}

fn describe_patch(planned: Plan, sent: Plan) -> Text {
  var text = "", earlier = sent.formations.map(formation => as_it_was(formation, sent))
  for at, formation in planned.formations {
    earlier.push(as_it_was(formation, sent))
    if not planned.groups[at].is_empty() { text.add(describe_formation(planned, at, earlier)) }
    earlier[earlier.size - 1] = Earlier { name: "formation {formation}", cast: planned.dancers }
  }

  text
}

fn as_it_was(formation: Number, sent: Plan) -> Earlier {
  cast: [Number] = if sent.formations.has(formation) { sent.dancers } else { [] }
  Earlier { name: "formation {formation} as it was", cast }
}

fn describe_formation(planned: Plan, at: Size, earlier: [Earlier]) -> Text {
  scene = Scene { dancers: planned.dancers, earlier }
  context = Context { cast_size: planned.dancers.size, formations_before: earlier.size }
  var text = "formation {planned.formations[at]}\n", waiting = plan.members_of(planned.groups[at])
  for group in planned.groups[at] {
    bits = "{format.price(group, waiting, context)}".pad_start(6)
    text.add("{bits} bits  {scene.describe(group)}\n")
    format.remove_members(edit waiting, group.members)
  }

  text
}

// What one formation's groups refer to.
data Scene { dancers: [Number], earlier: [Earlier] }

fn Scene.describe(self, group: Group) -> Text {
  title = group.shape.title()
  match group.shape {
    :stragglers(_) => "{@names(group.members)}: {title}"
    :along(curve, _) => "{@names(group.members)}: {title} {course(curve)}"
    :copied(original) => @describe_copy(title, group.members, original)
  }
}

// A patch may copy a mark that never existed. That counts as the origin, so the shift is its place.
fn Scene.describe_copy(self, title: Str, members: [Dancer], original: Original) -> Text {
  Original { back, transform, .. } = original
  var copiers = List<Dancer>(), sources = List<Dancer>(), others = List<Dancer>()
  for at, source in original.sources {
    if @has_mark(source, back) {
      copiers.push(members[at])
      sources.push(source)
    } else {
      others.push(members[at])
    }
  }

  var clauses = List<Text>()
  if not copiers.is_empty() {
    clauses.push(
      "{@names(copiers)}: {title} of {@origin(copiers, sources, back)}{steps(transform)}"
    )
  }

  if not others.is_empty() {
    clauses.push("{@names(others)}: at {place(transform.shift)}")
  }

  clauses.join("; ")
}

fn Scene.has_mark(self, dancer: Dancer, back: Size) -> Bool {
  back == 0 or show.position_of(@earlier[@earlier.size - back].cast, @dancers[dancer]) is not none
}

fn Scene.origin(self, copiers: [Dancer], sources: [Dancer], back: Size) -> Text {
  if back == 0 { return @names(sources) }
  formation = @earlier[@earlier.size - back].name
  if sources == copiers { formation } else { "{@names(sources)} in {formation}" }
}

fn Scene.names(self, members: [Dancer]) -> Text {
  reports.runs_of(members.map(member => @dancers[member]))
}

fn course(curve: Curve) -> Text {
  match curve {
    :row(Row { first, span }) =>
      "from {place(first)} to {coordinates(first.x + span.x, first.y + span.y)}"
    :arc(arc) => {
      angles = "from {decimal(arc.start)}° through {decimal(arc.sweep)}°"
      "of radius {metres(arc.radius)} about {place(arc.center)}, {angles}"
    }
  }
}

fn steps(transform: Transform) -> Text {
  var text = ""
  if transform.turn != 0 { text.add(", turned {decimal(transform.turn)}°") }
  if transform.scale != same_size { text.add(", scaled by {decimal(transform.scale)}") }
  if transform.shift != geometry.unchanged.shift { text.add(", moved by {place(transform.shift)}") }
  text
}

fn place(point: Point) -> Text { coordinates(point.x, point.y) }
fn coordinates(x: Int, y: Int) -> Text { "({metres(x)}, {metres(y)})" }

fn decimal(thousandths: Int) -> Text {
  Thousandths.units(thousandths).text().without_trailing_zeros()
}
