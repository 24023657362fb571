// Writes a plan as symbols, and reads it back. Nothing is lost here: rounding is the encoder's job.
//
//   show        the dancers' numbers, the formations' numbers, and then each formation
//   formation   groups, until no dancer is left waiting
//   group       a roster of picks from the dancers still waiting, the kind of shape, and the shape
//   stragglers  a grid, a column of x, and a column of y
//   row         a grid, the first mark, the span to the last, and gaps
//   arc         a grid, the center, the radius, a unit of angle, the start, the sweep, and gaps
//   gaps        whether they're even, and if not, a column of them
//   copy        how many formations back, the sources, and a transform
//   sources     the members themselves, or the first source and a direction for the rest to follow
//               the members' numbers in, or a roster of picks from the whole cast
//   transform   whether it's mirrored, a turn if any, a scale if any, a grid, and the shift
//
// A shape's lengths are multiples of its grid, so round numbers take fewer bits. Since a roster
// can only pick from those who are waiting, no code can place a dancer twice or leave one out.
//
// Codes that have been sent must keep their meaning, so every table and constant that the reader
// uses is frozen. test/old_codes.py holds them.
part lemmas/format

import ./bits { Malformed, Reader, Sink, Writer, put_below, put_flag, put_natural, put_signed }
import ./geometry { Arc, Gap, Point, Row, Transform, full_turn, max_length, max_scale, same_size }
import ./grammar
import ./plan { Group, Original, Plan, Shape }
import ./roster
import ./series
import ./show { Dancer, Mark, Show }
import ./spelling
import ./typing { Symbol }

pub type Grid = Int where 1 <= it <= 1000

pub const grids: [Grid; 12] = [1000, 500, 250, 200, 100, 50, 25, 20, 10, 5, 2, 1]

pub type AngleUnit = Int where 1 <= it <= 90_000

pub const angle_units: [AngleUnit; 8] = [90_000, 15_000, 5000, 1000, 250, 50, 10, 1]

type Kind = stragglers | row | arc | copied

// What the reader knows as it comes to a formation.
pub data Context { cast_size: roster.Pool, formations_before: FormationCount }

// A revision may copy the formations that were sent, as well as its own.
pub type FormationCount = Int where 0 <= it <= 2 * show.max_formations

// Which lists of numbers are in longhand. All of these mean the same, but they differ so early in a
// code that the checksum has different weak spots in each.
pub table Wording | dancers: Bool | formations: Bool {
  shortest        | false         | false
  long_formations | false         | true
  long_dancers    | true          | false
  longest         | true          | true
}

pub fn write(planned: Plan, wording: Wording = :shortest) -> List<Symbol> {
  var out = Writer()
  series.put_numbers(edit out, planned.dancers, in_longhand: wording.dancers)
  series.put_numbers(edit out, planned.formations, in_longhand: wording.formations)
  for formations_before, groups in planned.groups {
    context = Context { cast_size: planned.dancers.size, formations_before }
    put_groups(edit out, groups, show.everyone(planned.dancers.size), context)
  }

  out.symbols
}

pub fn put_groups(edit out: Writer, groups: [Group], take waiting: List<Dancer>, context: Context) {
  for group in groups {
    put_group(edit out, group, waiting, context)
    remove_members(edit waiting, group.members)
  }
}

// Lists everyone's exact marks, with no search and no choices to get wrong.
pub fn write_exact(routine: Show) -> List<Symbol> {
  proved require show.is_valid(routine)
  claim never panics
  claim terminates
  claim grammar.is_exact_code_of(grammar.bits_of(result), routine)

  var out = Writer()
  series.put_numbers(edit out, routine.dancers)
  series.put_numbers(edit out, routine.formations)
  spec heading = out.bits()
  for f, marks in routine.marks {
    invariant out.bits() == heading + spelling.listings(routine.marks, f)

    put_listing(edit out, marks)
  }

  proof bits.symbols_hold_the_bits(out)
  proof spelling.exact_code_reads_back(grammar.bits_of(out.symbols), routine)
  out.symbols
}

fn put_listing(edit out: Writer, marks: [Mark]) {
  require marks.size > 0
  claim out.bits() == old out.bits() + spelling.listing(marks)

  roster.put_everyone(edit out)
  put_kind(edit out, :stragglers)
  put_below(edit out, grids.size - 1, grids.size)
  series.put_plain_column(edit out, marks.map(mark => Int(mark.x)))
  series.put_plain_column(edit out, marks.map(mark => Int(mark.y)))
}

pub fn read(symbols: [Symbol]) -> Plan fails Malformed {
  spec all_bits = grammar.bits_of(symbols)
  claim never panics
  claim if succeeds {
    grammar.is_code(symbols) and result.groups.size == result.formations.size
  }

  claim if succeeds {
    1 <= result.dancers.size <= show.max_dancers
      and 1 <= result.formations.size <= show.max_formations
      and show.ascends(result.dancers)
      and show.ascends(result.formations)
  }

  claim if grammar.exact_code(all_bits) is some(exact) {
    succeeds
      and result.dancers == exact.dancers
      and result.formations == exact.formations
      and result.groups.size == exact.formations.size
      and every f, groups in result.groups {
        is_listed(groups, all_bits, exact.listings_start, f, exact.dancers.size)
      }
  }

  var input = Reader(symbols)
  dancers = series.read_numbers(edit input, show.max_dancers)
  formations = series.read_numbers(edit input, show.max_formations)
  var groups = List<List<Group>>()
  spec start = input.position
  proof grammar.listings_have_no_gap(all_bits, start, formations.size, dancers.size)
  for formations_before in 0..formations.size {
    invariant grammar.formations(input.bits(), start, formations_before, dancers.size)
      == input.position

    invariant if grammar.exact_code(all_bits) is not none {
      grammar.listings(all_bits, start, formations_before, dancers.size) == input.position
        and every f, listed in groups { is_listed(listed, all_bits, start, f, dancers.size) }
    }

    prove if grammar.exact_code(all_bits) is not none {
      grammar.listings(all_bits, start, formations_before + 1, dancers.size) is not none
    }

    context = Context { cast_size: dancers.size, formations_before }
    groups.push(read_groups(edit input, show.everyone(dancers.size), context))
  }

  input.finish()
  Plan { dancers, formations, groups }
}

spec fn is_listed(groups: [Group], all_bits: [Bool], start: Int, f: Int, cast_size: Int) -> Bool {
  plan.is_listing(groups, cast_size)
    and grammar.lists(all_bits, start, f, cast_size, plan.listed_marks(groups))
}

// Reads groups until nobody is left waiting.
pub fn read_groups(edit input: Reader, unplaced: [Dancer], context: Context) -> List<Group> {
  proved require unplaced.size <= context.cast_size, unplaced.all_distinct(dancer => dancer)
  spec cast_size = context.cast_size
  spec formations_before = context.formations_before
  spec expected = grammar.groups(
    old input.bits(),
    old input.position,
    unplaced.size,
    cast_size,
    formations_before,
  )
  spec listing = grammar.listing(old input.bits(), old input.position, cast_size)
  claim if succeeds { expected == input.position }
  claim if unplaced == range_list(0, cast_size) and listing is some(listed) {
    succeeds
      and input.position == listed.end
      and plan.is_listing(result, cast_size)
      and listed.is_of(plan.listed_marks(result))
  }

  var groups = List<Group>(), waiting = copy unplaced
  while not waiting.is_empty() {
    invariant expected
      == grammar.groups(input.bits(), input.position, waiting.size, cast_size, formations_before)
    invariant if unplaced == range_list(0, cast_size) and listing is some(listed) {
      if groups.is_empty() {
        input.position == old input.position and waiting == range_list(0, cast_size)
      } else {
        waiting.is_empty()
          and input.position == listed.end
          and plan.is_listing(groups, cast_size)
          and listed.is_of(plan.listed_marks(groups))
      }
    }

    decreases waiting.size

    members = roster.read(edit input, waiting.size).map(pick => waiting[pick])
    proof removing_members(waiting, members)
    remove_members(edit waiting, members)
    groups.push(Group { shape: read_shape(edit input, members, context), members })
  }

  groups
}

// Returns the bits that a group takes, if it's written while these dancers are waiting.
pub fn price(group: Group, waiting: [Dancer], context: Context) -> Int {
  bits.count((edit counter) => put_group(edit counter, group, waiting, context))
}

pub fn remove_members(edit waiting: List<Dancer>, members: [Dancer]) {
  claim waiting == (old waiting).filter(dancer => not members.has(dancer))

  var is_member = [false; show.max_dancers]
  for at, member in members {
    invariant every dancer: Dancer { is_member[dancer] == members[..at].has(dancer) }

    is_member[member] = true
  }

  waiting.retain(dancer => not is_member[dancer])
}

fn put_group<S: Sink>(edit out: S, group: Group, waiting: [Dancer], context: Context) {
  picks: List<Dancer> =
    group.members.map(member => waiting.partition_point(dancer => dancer < member))
  roster.put(edit out, picks, waiting.size)
  match group.shape {
    :stragglers(marks) => put_stragglers(edit out, marks)
    :along(:row(row), gaps) => put_row(edit out, row, gaps)
    :along(:arc(arc), gaps) => put_arc(edit out, arc, gaps)
    :copied(original) => put_copy(edit out, original, group.members, context)
  }
}

fn put_kind<S: Sink>(edit out: S, kind: Kind) { put_below(edit out, Int(kind), Kind.all.size) }

fn read_shape(edit input: Reader, members: [Dancer], context: Context) -> Shape {
  claim if succeeds {
    grammar.shape(
      input.bits(),
      old input.position,
      members.size,
      context.cast_size,
      context.formations_before,
    ) == input.position
  }

  claim if grammar.below(old input.bits(), old input.position, 4) is some(kind)
      and kind.value == 0
      and grammar.exact_marks(old input.bits(), kind.end, members.size) is some(listed) {
    succeeds
      and input.position == listed.end
      and result is :stragglers(marks)
      and listed.is_of(marks)
      and marks.size == members.size
  }

  match Kind.all[input.below(Kind.all.size)] {
    :stragglers => :stragglers(read_stragglers(edit input, members.size))
    :row => :along(:row(read_row(edit input)), read_gaps(edit input, members.size))
    :arc => :along(:arc(read_arc(edit input)), read_gaps(edit input, members.size))
    :copied => :copied(read_copy(edit input, members, context))
  }
}

// Writes the coarsest of the units that divides all the values, and returns it.
fn put_unit<S: Sink>(edit out: S, units: [Int], values: [Int]) -> Int {
  at = units.find_where(unit => values.all(value => value % unit == 0))
    else panic("the last unit is 1")
  put_below(edit out, at, units.size)
  units[at]
}

fn read_grid(edit input: Reader) -> Grid {
  claim if succeeds {
    input.has_read(grammar.grid(input.bits(), old input.position), result)
  }

  claim if fails { grammar.grid(input.bits(), old input.position) is none }

  grids[input.below(grids.size)]
}

fn put_stragglers<S: Sink>(edit out: S, marks: [Mark]) {
  put_kind(edit out, :stragglers)
  grid = put_unit(edit out, grids, marks.map(mark => Int(mark.x)) + marks.map(mark => Int(mark.y)))
  series.put_column(edit out, marks.map(mark => mark.x / grid))
  series.put_column(edit out, marks.map(mark => mark.y / grid))
}

fn read_stragglers(edit input: Reader, count: roster.Pool) -> List<Mark> {
  claim if succeeds {
    grammar.stragglers(input.bits(), old input.position, count) == input.position
  }

  claim if grammar.exact_marks(old input.bits(), old input.position, count) is some(listed) {
    succeeds and input.position == listed.end and listed.is_of(result)
  }

  grid = read_grid(edit input)
  xs = series.read_column(edit input, count)
  ys = series.read_column(edit input, count)
  List.filled_by(count, at => Mark.at(xs[at] * grid, ys[at] * grid) else fail Malformed {})
}

fn put_row<S: Sink>(edit out: S, row: Row, gaps: [Gap]) {
  put_kind(edit out, :row)
  grid = put_unit(edit out, grids, [row.first.x, row.first.y, row.span.x, row.span.y])
  put_point(edit out, row.first, grid)
  put_point(edit out, row.span, grid)
  put_gaps(edit out, gaps)
}

fn read_row(edit input: Reader) -> Row {
  claim if succeeds {
    grammar.row(input.bits(), old input.position) == input.position
  }

  grid = read_grid(edit input)
  Row { first: read_point(edit input, grid), span: read_point(edit input, grid) }
}

fn put_arc<S: Sink>(edit out: S, arc: Arc, gaps: [Gap]) {
  put_kind(edit out, :arc)
  grid = put_unit(edit out, grids, [arc.center.x, arc.center.y, arc.radius])
  put_point(edit out, arc.center, grid)
  put_natural(edit out, arc.radius / grid, length_order(grid))
  unit = put_unit(edit out, angle_units, [arc.start, arc.sweep])
  put_below(edit out, arc.start / unit, full_turn / unit)
  put_below(edit out, (arc.sweep + full_turn) / unit, 2 * full_turn / unit + 1)
  put_gaps(edit out, gaps)
}

fn read_arc(edit input: Reader) -> Arc {
  claim if succeeds {
    grammar.arc(input.bits(), old input.position) == input.position
  }

  grid = read_grid(edit input)
  center = read_point(edit input, grid)
  radius = input.natural(length_order(grid), max_length / grid) * grid
  unit = read_angle_unit(edit input)
  start = input.below(full_turn / unit) * unit
  sweep = input.below(2 * full_turn / unit + 1) * unit - full_turn
  Arc { center, radius, start, sweep }
}

fn read_angle_unit(edit input: Reader) -> AngleUnit {
  claim if succeeds {
    input.has_read(grammar.angle_unit(input.bits(), old input.position), result)
  }

  angle_units[input.below(angle_units.size)]
}

fn put_gaps<S: Sink>(edit out: S, gaps: [Gap]) {
  put_flag(edit out, plan.are_even(gaps))
  if not plan.are_even(gaps) { series.put_column(edit out, gaps) }
}

fn read_gaps(edit input: Reader, member_count: Size) -> List<Gap> {
  claim if succeeds {
    grammar.gaps(input.bits(), old input.position, member_count) == input.position
  }

  if member_count < 2 { fail Malformed {} }
  if input.flag() { return List.filled(member_count - 1, 1) }
  series.read_column(edit input, member_count - 1).map(gap => Gap.of(gap) else fail Malformed {})
}

fn put_copy<S: Sink>(edit out: S, original: Original, members: [Dancer], context: Context) {
  put_kind(edit out, :copied)
  put_natural(edit out, original.back, 1)
  put_sources(edit out, original.sources, members, context.cast_size)
  put_transform(edit out, original.transform)
}

fn read_copy(edit input: Reader, members: [Dancer], context: Context) -> Original {
  claim if succeeds {
    grammar.original(input.bits(), old input.position, context.cast_size, context.formations_before)
      == input.position
  }

  Original {
    back: input.natural(1, context.formations_before),
    sources: read_sources(edit input, members, context.cast_size),
    transform: read_transform(edit input),
  }
}

type Sources = themselves | in_step | in_reverse | picked

fn sources_style(sources: [Dancer], members: [Dancer]) -> Sources {
  if sources == members { return :themselves }
  if members.size.all_below(at => sources[at] - sources[0] == members[at] - members[0]) {
    return :in_step
  }

  if members.size.all_below(at => sources[at] - sources[0] == members[0] - members[at]) {
    return :in_reverse
  }

  :picked
}

fn put_sources<S: Sink>(edit out: S, sources: [Dancer], members: [Dancer], cast_size: roster.Pool) {
  style = sources_style(sources, members)
  put_below(edit out, Int(style), Sources.all.size)
  match style {
    :themselves => {}
    :in_step | :in_reverse => put_below(edit out, sources[0], cast_size)
    :picked => roster.put(edit out, sources, cast_size)
  }
}

fn read_sources(edit input: Reader, members: [Dancer], cast_size: roster.Pool) -> List<Dancer> {
  claim if succeeds {
    grammar.sources(input.bits(), old input.position, cast_size) == input.position
  }

  sources: List<Dancer> = match Sources.all[input.below(Sources.all.size)] {
    :themselves => members
    :in_step => read_following(edit input, members, 1, cast_size)
    :in_reverse => read_following(edit input, members, -1, cast_size)
    :picked => roster.read(edit input, cast_size)
  }

  if sources.size != members.size { fail Malformed {} }
  sources
}

fn read_following(
  edit input: Reader,
  members: [Dancer],
  direction: Int,
  cast_size: roster.Pool,
) -> List<Dancer> {
  first = input.below(cast_size)
  var sources = List<Dancer>()
  for member in members {
    source = first + direction * (member - members[0])
    if not 0 <= source < cast_size { fail Malformed {} }
    sources.push(source)
  }

  sources
}

fn put_transform<S: Sink>(edit out: S, transform: Transform) {
  put_flag(edit out, transform.is_mirrored)
  put_flag(edit out, transform.turn != 0)
  if transform.turn != 0 {
    unit = put_unit(edit out, angle_units, [transform.turn])
    put_below(edit out, transform.turn / unit, full_turn / unit)
  }

  put_flag(edit out, transform.scale != same_size)
  if transform.scale != same_size {
    unit = put_unit(edit out, grids, [transform.scale])
    put_natural(edit out, transform.scale / unit, (same_size / unit).bit_width())
  }

  grid = put_unit(edit out, grids, [transform.shift.x, transform.shift.y])
  put_point(edit out, transform.shift, grid)
}

fn read_transform(edit input: Reader) -> Transform {
  claim if succeeds {
    grammar.transform(input.bits(), old input.position) == input.position
  }

  is_mirrored = input.flag()
  turn = if input.flag() { read_turn(edit input) } else { 0 }
  scale = if input.flag() { read_scale(edit input) } else { same_size }
  grid = read_grid(edit input)
  Transform { is_mirrored, turn, scale, shift: read_point(edit input, grid) }
}

fn read_turn(edit input: Reader) -> geometry.Bearing {
  claim if succeeds {
    grammar.turn(input.bits(), old input.position) == input.position
  }

  unit = read_angle_unit(edit input)
  input.below(full_turn / unit) * unit
}

fn read_scale(edit input: Reader) -> geometry.Scale {
  claim if succeeds {
    grammar.scale(input.bits(), old input.position) == input.position
  }

  unit = read_grid(edit input)
  input.natural((same_size / unit).bit_width(), max_scale / unit) * unit
}

// Returns the code that suits lengths of a few metres.
fn length_order(grid: Grid) -> bits.Order { (8000 / grid).bit_width() }

// A zero takes one bit, since figures are often centered or square to the stage.
fn put_point<S: Sink>(edit out: S, point: Point, grid: Grid) {
  for length in [point.x, point.y] {
    put_flag(edit out, length != 0)
    if length != 0 { put_signed(edit out, length / grid, length_order(grid)) }
  }
}

fn read_point(edit input: Reader, grid: Grid) -> Point {
  Point { x: read_length(edit input, grid), y: read_length(edit input, grid) }
}

fn read_length(edit input: Reader, grid: Grid) -> geometry.Length {
  claim if succeeds {
    grammar.length(input.bits(), old input.position, grid) == input.position
  }

  if input.flag() { input.signed(length_order(grid), max_length / grid) * grid } else { 0 }
}
