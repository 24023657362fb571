test "any selection reads back" (is_chosen: List<Bool>) {
  var out = bits.Writer()
  put(edit out, is_chosen)
  var input = Reader(out.symbols)
  expect read(edit input, is_chosen.size) == is_chosen
  input.finish()
}

fn bits_for(is_chosen: fn(Int) -> Bool) -> Int {
  flags = List.filled_by(200, is_chosen)
  bits.count((edit counter) => put(edit counter, flags))
}

test "none, one, all and nearly all of 200 take few bits" {
  expect bits_for(_ => false) == 2
  expect bits_for(at => at == 150) == 10
  expect bits_for(_ => true) == 4
  expect bits_for(at => at % 50 != at / 30) <= 2 + bits_for(at => at % 50 == at / 30)
}
