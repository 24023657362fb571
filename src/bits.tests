test "the codes, worked by hand" {
  var out = Writer()
  put_below(edit out, 2, 5)  // 10
  put_below(edit out, 4, 5)  // 111
  put_below(edit out, 0, 1)
  put_natural(edit out, 3, 0)  // 00100
  put_signed(edit out, -2, 2)  // 111
  expect out.symbols == [0b10111, 0b00100, 0b11100]
}

type Field = below(Natural, Natural) | natural(Natural, Order) | signed(Signed, Order)

fn put_fields<S: Sink>(edit out: S, fields: [Field]) {
  for field in fields {
    match field {
      :below(a, b) => if a != b { put_below(edit out, min(a, b), max(a, b)) }
      :natural(value, order) => put_natural(edit out, value, order)
      :signed(value, order) => put_signed(edit out, value, order)
    }
  }
}

test "numbers read back, and cost what was counted" (fields: List<Field>) {
  var out = Writer()
  put_fields(edit out, fields)
  counted = count((edit counter) => put_fields(edit counter, fields))
  expect out.symbols.size * symbol_bits - out.spare_bits == counted

  var input = Reader(out.symbols)
  for field in fields {
    match field {
      :below(a, b) => if a != b { expect input.below(max(a, b)) == min(a, b) }
      :natural(value, order) => { expect input.natural(order, value) == value }
      :signed(value, order) => { expect input.signed(order, value.abs()) == value }
    }
  }

  input.finish()
}

fn read_up_to_three(symbols: [Symbol]) -> Int {
  var input = Reader(symbols)
  value = input.natural(0, 3)
  input.finish()
  value
}

test "a number that's too large, unfinished or followed by more is refused" {
  expect read_up_to_three([0b00100]) == 3
  expect read_up_to_three([0b00101]) fails Malformed {}
  expect read_up_to_three([0b00010]) fails Malformed {}
  expect read_up_to_three([0; 20]) fails Malformed {}
  expect read_up_to_three([0b10001]) fails Malformed {}
  expect read_up_to_three([0b00100, 0]) fails Malformed {}
}
