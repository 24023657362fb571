// Writes a plan as symbols, and reads it back. Nothing is lost here: rounding is the encoder's job.
//
//   show        the dancers' numbers, the formations' numbers, and then each formation
//   formation   groups, until no dancer is left waiting
//   group       a roster of picks from the dancers still waiting, the kind of shape, and the shape
//   stragglers  a grid, a column of x, and a column of y
//
// A shape's lengths are multiples of its grid, so round numbers take fewer bits. Since a roster
// can only pick from those who are waiting, no code can place a dancer twice or leave one out.
import ./bits { Malformed, Reader, Sink, Writer, put_below }
import ./plan { Group, Plan, Shape }
import ./roster
import ./series
import ./show { Dancer, Mark }
import ./typing { Symbol }

pub type Grid = Int where 1 <= it <= 1000

pub const grids: [Grid; 12] = [1000, 500, 250, 200, 100, 50, 25, 20, 10, 5, 2, 1]

pub fn write(planned: Plan) -> List<Symbol> {
  var out = Writer()
  series.put_numbers(edit out, planned.dancers)
  series.put_numbers(edit out, planned.formations)
  for groups in planned.groups {
    var waiting = show.everyone(planned.dancers.size)
    for group in groups {
      put_group(edit out, group, waiting)
      remove_members(edit waiting, group.members)
    }
  }

  out.symbols
}

pub fn read(symbols: [Symbol]) -> Plan fails Malformed {
  var input = Reader(symbols)
  dancers = series.read_numbers(edit input, show.max_dancers)
  formations = series.read_numbers(edit input, show.max_formations)
  var groups = List<List<Group>>()
  for _ in formations { groups.push(read_formation(edit input, dancers.size)) }
  input.finish()
  Plan { dancers, formations, groups }
}

fn read_formation(edit input: Reader, cast_size: roster.Pool) -> List<Group> {
  var groups = List<Group>(), waiting = show.everyone(cast_size)
  while not waiting.is_empty() {
    members = roster.read(edit input, waiting.size).map(pick => waiting[pick])
    remove_members(edit waiting, members)
    groups.push(Group { shape: read_shape(edit input, members), members })
  }

  groups
}

// Returns the bits that a group takes, if it's written while these dancers are waiting.
pub fn price(group: Group, waiting: [Dancer]) -> Int {
  bits.count((edit counter) => put_group(edit counter, group, waiting))
}

pub fn remove_members(edit waiting: List<Dancer>, members: [Dancer]) {
  var is_member = [false; show.max_dancers]
  for member in members { is_member[member] = true }
  waiting.retain(dancer => not is_member[dancer])
}

fn put_group<S: Sink>(edit out: S, group: Group, waiting: [Dancer]) {
  picks: List<Dancer> =
    group.members.map(member => waiting.partition_point(dancer => dancer < member))
  roster.put(edit out, picks, waiting.size)
  match group.shape {
    :stragglers(marks) => put_stragglers(edit out, marks)
  }
}

fn read_shape(edit input: Reader, members: [Dancer]) -> Shape {
  :stragglers(read_stragglers(edit input, members.size))
}

// Writes the coarsest of the units that divides all the values, and returns it.
fn put_unit<S: Sink>(edit out: S, units: [Int], values: [Int]) -> Int {
  at = units.find_where(unit => values.all(value => value % unit == 0))
    else panic("the last unit is 1")
  put_below(edit out, at, units.size)
  units[at]
}

fn read_grid(edit input: Reader) -> Grid { grids[input.below(grids.size)] }

fn put_stragglers<S: Sink>(edit out: S, marks: [Mark]) {
  grid = put_unit(edit out, grids, marks.map(mark => Int(mark.x)) + marks.map(mark => Int(mark.y)))
  series.put_column(edit out, marks.map(mark => mark.x / grid))
  series.put_column(edit out, marks.map(mark => mark.y / grid))
}

fn read_stragglers(edit input: Reader, count: roster.Pool) -> List<Mark> {
  grid = read_grid(edit input)
  xs = series.read_column(edit input, count)
  ys = series.read_column(edit input, count)
  List.filled_by(count, at => Mark.at(xs[at] * grid, ys[at] * grid) else fail Malformed {})
}
