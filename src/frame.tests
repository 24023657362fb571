import ./format

// These are either side of each size at which the tally changes.
fn some_frame() -> Frame {
  size = each(0, 1, 31, 32, 64, 991, 992, 2000)
  Frame { kind: each(Kind.all), body: List.filled_by(size, at => u8(31 - at * at % 32)) }
}

test "any body comes back out of its frame" (kind: Kind, body: List<Symbol>) {
  expect unwrap(wrap(kind, body)) == Frame { kind, body }
}

test "a frame that's cut short anywhere, or that runs on, is refused" {
  sent = some_frame()
  symbols = wrap(sent.kind, sent.body)
  expect unwrap(symbols) == sent
  for size in 0..symbols.size { expect unwrap(symbols[..size]) fails Malformed {} }
  expect unwrap(symbols + List.filled(each(1, 32), u8(0))) fails Malformed {}
}

test "a frame is never a code" {
  sent = some_frame()
  expect format.read(wrap(sent.kind, sent.body)) fails Malformed {}
}

fn typed(text: Str) -> Frame { unwrap(typing.parse(text)) }

test "a character that's left out or added is refused, whatever the frame's size" {
  text = typing.spell(wrap(each(Kind.all), List.filled_by(each(0..34), at => u8(at % 3))))
  for at in 0..=text.size {
    if at < text.size { expect typed(text[..at] + text[at + 1..]) fails }

    for added in "0123456789ABCDEFGHJKMNPQRSTVWXYZ".char_list() {
      expect typed("{text[..at]}{added}{text[at..]}") fails
    }
  }
}
