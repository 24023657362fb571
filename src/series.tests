import ./bits { Writer }

test "any set of numbers reads back" (
  first: Number,
  far: List<Number>,
  near: List<u8>,
  in_longhand: Bool,
) {
  var numbers: List<Number> = [first] + far
  for number in near { numbers.push(number) }
  numbers.sort()
  numbers.dedup()

  var out = Writer()
  put_numbers(edit out, numbers, in_longhand)
  var input = Reader(out.symbols)
  expect read_numbers(edit input, numbers.size) == numbers
  input.finish()
}

test "any column reads back" (first: Value, more: List<Value>, is_sorted: Bool) {
  var values: List<Value> = [first] + more
  if is_sorted { values.sort() }

  var out = Writer()
  put_column(edit out, values)
  put_plain_column(edit out, values)
  var input = Reader(out.symbols)
  for _ in 0..2 { expect read_column(edit input, values.size) == values }
  input.finish()
}

test "a column costs what its spread or its steps need, whichever is less" {
  scatter = List.filled_by(100, i => i * i * 37 % 256)
  expect bits.count((edit counter) => put_column(edit counter, scatter)) <= 100 * 8 + 20
  trail = List.filled_by(100, i => 3 * i + i % 2)
  expect bits.count((edit counter) => put_column(edit counter, trail)) <= 100 * 5 + 20
}
