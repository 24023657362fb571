import ./bits { Writer }

fn round_trip(picks: [Dancer], pool: Pool) -> List<Dancer> {
  var out = Writer()
  put(edit out, picks, pool)
  var input = Reader(out.symbols)
  read_back = read(edit input, pool)
  input.finish()
  read_back
}

test "any picks read back, in their order" (first: u8, more: List<u8>, spare: u8) {
  var picks: List<Dancer> = [first]
  for pick in more { picks.push_unique(pick) }
  pool = (picks.max() else 0) + 1 + spare
  expect round_trip(picks, pool) == picks
  expect round_trip(picks.sorted(), pool) == picks.sorted()
}

test "each way of numbering gets its style" {
  cast = show.everyone(200)
  cases: List<(List<Dancer>, Style, Int)> = [
    (cast, :everyone, 0),
    (cast.reversed(), :runs, 21),
    (cast.filter(dancer => dancer % 2 == 1), :runs, 19),
    (cast.filter(dancer => dancer * dancer % 211 < 100), :ascending, 240),
    (cast.sorted_by(dancer => dancer * dancer % 401), :listed, 1270),
  ]

  for (picks, style, most_bits) in cases {
    expect shortest_style(picks, 200) == style
    expect price(style, picks, 200) <= most_bits
    expect round_trip(picks, 200) == picks
  }
}

test "runs that pick someone twice, or someone who isn't there, are refused" {
  picks: List<Dancer> = each([1, 2, 3, 2], [4, 4], [7, 8, 9, 10])
  var out = Writer()
  put_runs(edit out, picks, 10)
  var input = Reader(out.symbols)
  expect read_runs(edit input, 10) fails Malformed {}
}
