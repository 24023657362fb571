// Writes a revision as symbols, reads it back, and applies it to the show that the dancers hold.
//
//   body         the held show's fingerprint, and then a patch, or the symbols of a whole code
//   patch        the dancers' numbers, the formations' numbers, a selection of the formations that
//                have new marks, and then each of those
//   numbers      a selection of the held ones to drop, whether any are added, and if so, those
//   formation    a selection of its sent marks to move, and then groups as in a code, for those
//                dancers and any who had no mark
//
// In a patch, a copy counts back through its own formation as it was sent, then the earlier ones as
// they're revised, and then all that were sent. There, a dancer who had no mark is at the origin.
//
// Revisions that have been sent must keep their meaning, so all of this is frozen, as codes are.
import splitmix
import ./bits { Malformed, Reader, Writer, put_flag }
import ./format { Context }
import ./frame
import ./plan { Group, Plan }
import ./roster
import ./selection
import ./series
import ./show { Dancer, Mark, Number, Show }
import ./typing { Symbol }

// A patch's plan has groups for only those dancers who get new marks.
pub data Revision { kind: frame.Kind, planned: Plan }

// The revision was made from other marks or numbers than those that are held.
pub data Mismatch {}

// How far back a patch's copy finds its own formation, as it was sent.
pub const back_to_sent = 1

const fingerprint_size = 4

// This is 20 bits of a hash of the numbers and the marks, so any code for the same show will do.
fn fingerprint(held: Show) -> [Symbol; fingerprint_size] {
  claim never panics
  claim terminates

  var hash = mixed(mixed(0, held.dancers.size), held.formations.size)
  for number in held.dancers { hash = mixed(hash, number) }
  for number in held.formations { hash = mixed(hash, number) }
  for marks in held.marks {
    for mark in marks { hash = mixed(mixed(hash, mark.x), mark.y) }
  }

  [u8(hash >> 59), u8((hash >> 54) & 31), u8((hash >> 49) & 31), u8((hash >> 44) & 31)]
}

fn mixed(hash: u64, value: Int) -> u64 {
  splitmix.mix((hash +% splitmix.increment) ^ u64.wrap(value))
}

pub fn write_patch(held: Show, planned: Plan) -> List<Symbol> {
  proved require show.is_valid(held)

  var out = Writer()
  put_numbers(edit out, held.dancers, planned.dancers)
  put_numbers(edit out, held.formations, planned.formations)
  selection.put(edit out, planned.groups.map(groups => not groups.is_empty()))
  for f, groups in planned.groups {
    if groups.is_empty() { continue }
    waiting = plan.members_of(groups)
    is_waiting = Set.of(waiting)
    holders = with_marks(held.marks_for(planned.formations[f], planned.dancers))
    selection.put(edit out, holders.map(dancer => is_waiting.has(dancer)))
    format.put_groups(edit out, groups, waiting, context(held.formations.size, planned.dancers, f))
  }

  seal(held, :patch, out.symbols)
}

// Lists everyone's exact marks, with no search and no choices to get wrong.
pub fn write_exact(held: Show, revised: Show) -> List<Symbol> {
  proved require show.is_valid(held), show.is_valid(revised)
  claim never panics
  claim terminates
  claim read(held, result).apply(held) == revised

  seal(held, :replacement, format.write_exact(revised))
}

fn seal(held: Show, kind: frame.Kind, content: [Symbol]) -> List<Symbol> {
  var body: List<Symbol> = fingerprint(held)
  body.extend(content)
  frame.wrap(kind, body)
}

// What the reader knows as it comes to a patch's formation `f`.
fn context(sent_formations: Size, dancers: [Number], f: Size) -> Context {
  Context { cast_size: dancers.size, formations_before: sent_formations + f + 1 }
}

fn with_marks(sent: [Mark?]) -> List<Dancer> {
  show.everyone(sent.size).filter(dancer => sent[dancer] is not none)
}

pub fn read(held: Show, symbols: [Symbol]) -> Revision fails Malformed | Mismatch {
  proved require show.is_valid(held)
  claim never panics
  claim terminates
  claim if succeeds {
    frame.is_framed(symbols) and has_valid_numbers(result.planned)
  }

  frame.Frame { kind, body } = frame.unwrap(symbols)
  if body.size < fingerprint_size { fail Malformed {} }
  if body[..fingerprint_size] != fingerprint(held) { fail Mismatch {} }
  content = body[fingerprint_size..]
  planned = match kind {
    :patch => read_patch(held, content)
    :replacement => format.read(content)
  }

  Revision { kind, planned }
}

pub spec fn has_valid_numbers(planned: Plan) -> Bool {
  1 <= planned.dancers.size <= show.max_dancers
    and 1 <= planned.formations.size <= show.max_formations
    and show.ascends(planned.dancers)
    and show.ascends(planned.formations)
    and planned.groups.size == planned.formations.size
}

fn read_patch(held: Show, symbols: [Symbol]) -> Plan {
  proved require show.is_valid(held)
  claim never panics
  claim terminates
  claim if succeeds { has_valid_numbers(result) }

  var input = Reader(symbols)
  dancers = read_numbers(edit input, held.dancers, show.max_dancers)
  formations = read_numbers(edit input, held.formations, show.max_formations)
  var groups = List<List<Group>>()
  for f, has_new_marks in selection.read(edit input, formations.size) {
    waiting = if has_new_marks {
      read_waiting(edit input, held.marks_for(formations[f], dancers))
    } else {
      []
    }

    groups.push(format.read_groups(edit input, waiting, context(held.formations.size, dancers, f)))
  }

  input.finish()
  Plan { dancers, formations, groups }
}

// Returns those who get a new mark.
fn read_waiting(edit input: Reader, sent: [Mark?]) -> List<Dancer> {
  require sent.size <= show.max_dancers
  claim if succeeds {
    result.size <= sent.size and result.all_distinct(dancer => dancer)
  }

  holders = with_marks(sent)
  var stays = List.filled(sent.size, false)
  for at, moves in selection.read(edit input, holders.size) { stays[holders[at]] = not moves }
  show.everyone(sent.size).filter(dancer => not stays[dancer])
}

fn put_numbers(edit out: Writer, held: [Number], revised: [Number]) {
  selection.put(edit out, held.map(number => show.position_of(revised, number) is none))
  added = show.missing_from(held, revised)
  put_flag(edit out, not added.is_empty())
  if not added.is_empty() { series.put_numbers(edit out, added) }
}

fn read_numbers(edit input: Reader, held: [Number], most: roster.Pool) -> List<Number> {
  require held.size <= show.max_dancers
  claim if succeeds { 1 <= result.size <= most and show.ascends(result) }

  var numbers = List<Number>()
  for at, is_dropped in selection.read(edit input, held.size) {
    if not is_dropped { numbers.push(held[at]) }
  }

  if input.flag() { numbers.append(series.read_numbers(edit input, most)) }
  revised = show.in_order(numbers)
  if not 1 <= revised.size <= most { fail Malformed {} }
  revised
}

pub fn Revision.apply(self, held: Show) -> Show fails Malformed {
  proved require show.is_valid(held), has_valid_numbers(@planned)
  claim never panics
  claim terminates
  claim if succeeds { show.is_valid(result) }

  match @kind {
    :patch => apply_patch(held, @planned)
    :replacement => @planned.expand()
  }
}

fn apply_patch(held: Show, planned: Plan) -> Show {
  proved require show.is_valid(held), has_valid_numbers(planned)
  claim never panics
  claim if succeeds { show.is_valid(result) }

  Plan { dancers, formations, groups } = planned
  var earlier = sent_originals(held, dancers)
  for f, formation in formations {
    invariant earlier.size == held.formations.size + f
      and every marks in earlier { marks.size == dancers.size }

    sent = held.marks_for(formation, dancers)
    earlier.push(as_original(sent))
    earlier[earlier.size - 1] = plan.expand_formation(groups[f], earlier, unmoved(sent, groups[f]))
  }

  Show { dancers, formations, marks: earlier.split_off(held.formations.size) }
}

// Returns each formation that was sent, as these dancers would copy it.
pub fn sent_originals(held: Show, dancers: [Number]) -> List<List<Mark>> {
  proved require show.is_valid(held)
  claim result.size == held.formations.size and every marks in result { marks.size == dancers.size }

  held.formations.map(formation => as_original(held.marks_for(formation, dancers)))
}

pub fn as_original(sent: [Mark?]) -> List<Mark> { sent.map(mark => mark else Mark { x: 0, y: 0 }) }

fn unmoved(take sent: List<Mark?>, groups: [Group]) -> List<Mark?> {
  claim if succeeds { result.size == (old sent).size }

  for group in groups {
    for member in group.members {
      if member >= sent.size { fail Malformed {} }
      sent[member] = none
    }
  }

  sent
}
