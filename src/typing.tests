test "symbols read back, however they're typed" (symbols: List<Symbol>) {
  text = spell(symbols)
  expect parse(text) == symbols
  expect parse(text.lower_ascii().replace("0", "o").replace("1", each("I", "l"))) == symbols
  expect parse(" {text[..2]}-\r\n{text[2..]}\n") == symbols
}

test "every wrong character, and every swap of neighbors, is caught" {
  sent = spell(List.filled_by(40, i => u8(i * 7 % 32))).into_bytes()
  for at in 0..sent.size {
    for wrong in alphabet.bytes {
      var typed = copy sent
      typed[at] = wrong
      if typed != sent { expect parse(typed.utf8_lossy()) fails :failed_check }
    }

    var swapped = copy sent
    swapped.swap(at, max(at - 1, 0))
    if swapped != sent { expect parse(swapped.utf8_lossy()) fails :failed_check }
  }
}

test "text that's no code is refused" {
  expect parse("") fails :failed_check
  expect parse("00000000") fails :failed_check
  expect parse("ABU") fails :bad_character('U')
  expect parse("ABé") fails :bad_character('é')
}

expect in_blocks("0123456789AB") == "01234 56789 AB"
expect [160, 161, 306, 307].map(length => message_count(length)) == [1, 2, 2, 3]
