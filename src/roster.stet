// Says who is in a group: one or more different picks from 0..pool, in order. This is often the
// dearest part of a group, so there are four styles, for the ways that a cast gets numbered.
//
//   everyone   nothing more: the whole pool, in order
//   runs       each run's start, length and stride, and whether another follows
//   ascending  how many picks, and how many are skipped before each
//   listed     how many picks, and each one's rank among those not yet picked
import ./bits { Malformed, Reader, Sink, put_below, put_natural, put_signed }
import ./grammar
import ./show { Dancer, max_dancers }
import ./spelling

pub type Pool = Int where 1 <= it <= max_dancers

type Style = everyone | runs | ascending | listed
data Run { start: Dancer, length: Pool, stride: Int }

pub fn put<S: Sink>(edit out: S, picks: [Dancer], pool: Pool) {
  require picks.size > 0

  style = shortest_style(picks, pool)
  put_below(edit out, Int(style), Style.all.size)
  put_in_style(edit out, style, picks, pool)
}

pub fn put_everyone<S: Sink>(edit out: S) {
  claim out.written() == bits.followed_by(old out.written(), spelling.below(0, 4))

  put_below(edit out, Int(Style.everyone), Style.all.size)
}

fn shortest_style(picks: [Dancer], pool: Pool) -> Style {
  ascends = picks.is_sorted()
  if ascends and picks.size == pool { return :everyone }
  one_by_one: Style = if ascends { :ascending } else { :listed }
  if price(:runs, picks, pool) <= price(one_by_one, picks, pool) { :runs } else { one_by_one }
}

fn price(style: Style, picks: [Dancer], pool: Pool) -> Int {
  bits.count((edit counter) => put_in_style(edit counter, style, picks, pool))
}

fn put_in_style<S: Sink>(edit out: S, style: Style, picks: [Dancer], pool: Pool) {
  match style {
    :everyone => {}
    :runs => put_runs(edit out, picks, pool)
    :ascending => put_ascending(edit out, picks, pool)
    :listed => put_listed(edit out, picks, pool)
  }
}

pub fn read(edit input: Reader, pool: Pool) -> List<Dancer> {
  claim if succeeds { are_picks(result, pool) }
  claim if succeeds {
    input.has_read(grammar.roster(input.bits(), old input.position, pool), result.size)
  }

  claim if grammar.below(old input.bits(), old input.position, 4) is some(style)
      and style.value == 0 {
    succeeds and result == range_list(0, pool) and input.position == style.end
  }

  match Style.all[input.below(Style.all.size)] {
    :everyone => show.everyone(pool)
    :runs => read_runs(edit input, pool)
    :ascending => read_ascending(edit input, pool)
    :listed => read_listed(edit input, pool)
  }
}

fn put_runs<S: Sink>(edit out: S, picks: [Dancer], pool: Pool) {
  var at = 0
  while at < picks.size {
    run = first_run(picks[at..])
    put_below(edit out, run.start, pool)
    put_below(edit out, run.length - 1, pool - at)
    if run.length > 1 { put_signed(edit out, run.stride - 1, 0) }
    at += run.length
    if at < pool { bits.put_flag(edit out, at < picks.size) }
  }
}

fn first_run(picks: [Dancer]) -> Run {
  stride = if picks.size > 1 { picks[1] - picks[0] } else { 1 }
  var length = 1
  while length < picks.size and picks[length] - picks[length - 1] == stride { length += 1 }
  Run { start: picks[0], length, stride }
}

fn read_runs(edit input: Reader, pool: Pool) -> List<Dancer> {
  spec expected = grammar.pick_runs(old input.bits(), old input.position, pool, 0)
  claim if succeeds {
    are_picks(result, pool) and input.has_read(expected, result.size)
  }

  var picks = List<Dancer>(), is_picked = List.filled(pool, false)
  loop {
    invariant expected == grammar.pick_runs(input.bits(), input.position, pool, picks.size)
    invariant picks.all_distinct(pick => pick)
      and every pick in picks { pick < pool and is_picked[pick] }

    start = input.below(pool)
    length = input.below(pool - picks.size) + 1
    stride = if length > 1 { input.signed(0, pool) + 1 } else { 1 }
    spec picked = picks.size
    for step in 0..length {
      invariant picks.size == picked + step
      invariant picks.all_distinct(pick => pick)
        and every pick in picks { pick < pool and is_picked[pick] }

      pick = start + step * stride
      if not 0 <= pick < pool or is_picked[pick] { fail Malformed {} }
      is_picked[pick] = true
      picks.push(pick)
    }

    if picks.size == pool or not input.flag() { return picks }
  }
}

// Returns the code that suits the average skip.
fn skip_order(count: Pool, pool: Pool) -> bits.Order { (pool / count / 3).bit_width() }

fn put_ascending<S: Sink>(edit out: S, picks: [Dancer], pool: Pool) {
  put_below(edit out, picks.size - 1, pool)
  var next = 0
  for pick in picks {
    put_natural(edit out, pick - next, skip_order(picks.size, pool))
    next = pick + 1
  }
}

fn read_ascending(edit input: Reader, pool: Pool) -> List<Dancer> {
  spec expected = grammar.ascending_picks(old input.bits(), old input.position, pool)
  claim if succeeds {
    are_picks(result, pool) and input.has_read(expected, result.size)
  }

  count = input.below(pool) + 1
  var picks = List<Dancer>(), next = 0
  for done in 0..count {
    invariant expected?.end
      == grammar.skips(input.bits(), input.position, count - done, skip_order(count, pool), pool)
    invariant picks.all_distinct(pick => pick)
      and picks.size <= next <= pool
      and every pick in picks { pick < next }

    pick = next + input.natural(skip_order(count, pool), pool)
    if pick >= pool { fail Malformed {} }
    picks.push(pick)
    next = pick + 1
  }

  picks
}

fn put_listed<S: Sink>(edit out: S, picks: [Dancer], pool: Pool) {
  put_below(edit out, picks.size - 1, pool)
  var picked = [u64(0); max_dancers / 64 + 1]
  for done, pick in picks {
    (word, bit) = (pick / 64, u64(1) << (pick % 64))
    picked_below =
      picked[..word].sum(full => full.count_ones()) + (picked[word] & (bit - 1)).count_ones()
    put_below(edit out, pick - picked_below, pool - done)
    picked[word] |= bit
  }
}

fn read_listed(edit input: Reader, pool: Pool) -> List<Dancer> {
  spec expected = grammar.listed_picks(old input.bits(), old input.position, pool)
  claim if succeeds {
    are_picks(result, pool) and input.has_read(expected, result.size)
  }

  count = input.below(pool) + 1
  var picks = List<Dancer>(), left = show.everyone(pool)
  for done in 0..count {
    invariant left.size == pool - done and picks.size == done
    invariant expected?.end == grammar.ranks(input.bits(), input.position, count - done, left.size)
    invariant picks.all_distinct(pick => pick) and left.all_distinct(pick => pick)
    invariant every pick in picks {
      pick < pool and every other in left { other != pick }
    }

    invariant every other in left { other < pool }

    picks.push(left.remove(input.below(left.size)))
  }

  picks
}

pub spec fn are_picks(picks: [Dancer], pool: Int) -> Bool {
  0 < picks.size <= pool
    and picks.all_distinct(pick => pick)
    and every pick in picks { pick < pool }
}
