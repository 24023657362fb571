// Two kinds of list that a code holds: the numbers of its dancers or formations, and a column of
// values such as the stragglers' x coordinates.
import ./bits {
  Malformed, Natural, Order, Reader, Sink, followed_by, put_below, put_flag, put_natural,
  put_signed,
}
import ./grammar { Series, preceded }
import ./show { Number, max_number }
import ./spelling

// Writes how many numbers there are, and then each run of consecutive ones: how many were skipped
// before it, whether it takes all the rest, and if not, its length. In longhand, the last run has
// its length written too, which takes a few more bits to say the same.
pub fn put_numbers<S: Sink>(edit out: S, numbers: [Number], in_longhand: Bool = false) {
  claim in_longhand or out.written() == followed_by(old out.written(), spelling.numbers(numbers))

  put_natural(edit out, numbers.size - 1, 4)
  var start = 0, next = 0
  while start < numbers.size {
    invariant in_longhand
      or followed_by(out.written(), spelling.number_runs(numbers, start, next))
        == followed_by(old out.written(), spelling.numbers(numbers))

    var end = start + 1
    while end < numbers.size and numbers[end] == numbers[end - 1] + 1 {
      invariant start < end <= numbers.size
        and spelling.run_end(numbers, end) == spelling.run_end(numbers, start + 1)

      end += 1
    }

    put_natural(edit out, numbers[start] - next, 1)
    takes_the_rest = end == numbers.size and not in_longhand
    put_flag(edit out, takes_the_rest)
    if not takes_the_rest { put_natural(edit out, end - start - 1, 2) }
    (start, next) = (end, numbers[end - 1] + 2)
  }
}

pub fn read_numbers(edit input: Reader, most: Natural) -> List<Number> {
  require most >= 1
  spec expected = grammar.numbers(old input.bits(), old input.position, most)
  claim if succeeds { 1 <= result.size <= most and show.ascends(result) }
  claim if succeeds {
    expected == Series { values: result, end: input.position }
  } else {
    expected is none
  }

  count = input.natural(4, most - 1) + 1
  var numbers = List<Number>(), next = 0
  while numbers.size < count {
    invariant show.ascends(numbers) and every number in numbers { number < next }
    invariant expected == preceded(
      numbers,
      grammar.number_runs(input.bits(), input.position, count - numbers.size, next),
    )

    first = next + input.natural(1, max_number)
    left = count - numbers.size
    length = if input.flag() { left } else { input.natural(2, left - 1) + 1 }
    if first + length - 1 > max_number { fail Malformed {} }
    spec before = numbers
    for number in first..first + length {
      invariant numbers == before + range_list(first, number)

      numbers.push(number)
    }

    next = first + length + 1
  }

  numbers
}

const value_order = 6

// A scatter is written as its least value, its spread, and each value's place in that spread. A
// trail, whose values follow on from each other, is its first value and then each step.
type Style = scatter | trail(Order)

pub fn put_column<S: Sink>(edit out: S, values: [Int]) {
  require values.size > 0

  if values.size == 1 { return put_signed(edit out, values[0], value_order) }
  order = mean_step(values).bit_width().clamp(2, bits.max_order)
  styles: [Style; 4] = [:scatter, :trail(order), :trail(order - 1), :trail(order - 2)]
  shortest = styles.min_by(
    style => bits.count((edit counter) => put_in_style(edit counter, style, values))
  ) else panic("there are styles to choose from")
  put_in_style(edit out, shortest, values)
}

fn mean_step(values: [Int]) -> Size {
  var total = 0
  for at in 1..values.size { total += (values[at] - values[at - 1]).abs() }
  total / (values.size - 1)
}

fn put_in_style<S: Sink>(edit out: S, style: Style, values: [Int]) {
  put_flag(edit out, style is :scatter)
  match style {
    :scatter => put_scatter(edit out, values)
    :trail(order) => {
      put_signed(edit out, values[0], value_order)
      put_natural(edit out, order, 2)
      for at in 1..values.size { put_signed(edit out, values[at] - values[at - 1], order) }
    }
  }
}

fn put_scatter<S: Sink>(edit out: S, values: [Int]) {
  require values.size > 0
  claim out.written() == followed_by(old out.written(), spelling.scatter(values))

  var least = values[0], greatest = values[0]
  for at, value in values {
    invariant (least, greatest) == spelling.extremes(values[..max(at, 1)])

    (least, greatest) = (min(least, value), max(greatest, value))
  }

  put_signed(edit out, least, value_order)
  put_natural(edit out, greatest - least, value_order)
  for at, value in values {
    invariant followed_by(out.written(), spelling.places(values[at..], least, greatest - least))
      == followed_by(old out.written(), spelling.scatter(values))

    put_below(edit out, value - least, greatest - least + 1)
  }
}

// Writes a column without looking for its shortest style.
pub fn put_plain_column<S: Sink>(edit out: S, values: [Int]) {
  require values.size > 0
  claim out.written() == followed_by(old out.written(), spelling.plain_column(values))

  if values.size == 1 { return put_signed(edit out, values[0], value_order) }
  put_flag(edit out, true)
  put_scatter(edit out, values)
}

// No value in a column is further from zero than this.
pub const max_value = 1 << 26

pub type Value = Int where -max_value <= it <= max_value

pub fn read_column(edit input: Reader, count: Size) -> List<Value> {
  require count > 0
  spec expected = grammar.column(old input.bits(), old input.position, count)
  claim if succeeds { result.size == count }
  claim if succeeds {
    expected == Series { values: result, end: input.position }
  } else {
    expected is none
  }

  if count == 1 { return [input.signed(value_order, max_value)] }
  var values = List<Value>()
  if input.flag() {
    least = input.signed(value_order, max_value)
    spread = input.natural(value_order, max_value - least)
    for at in 0..count {
      invariant expected == preceded(
        values,
        grammar.scatter(input.bits(), input.position, count - at, least, spread),
      )

      values.push(least + input.below(spread + 1))
    }
  } else {
    values.push(input.signed(value_order, max_value))
    order = input.natural(2, bits.max_order)
    for at in 1..count {
      invariant values.size == at
      invariant expected == preceded(
        values,
        grammar.trail(input.bits(), input.position, count - at, values[at - 1], order),
      )

      value = values[at - 1] + input.signed(order, 2 * max_value)
      values.push(Value.of(value) else fail Malformed {})
    }
  }

  values
}
