// Once a part of a code has been read, no bits that follow can change how it reads.
part of grammar

proof fn unsigned_ignores_the_rest(cut: [Bool], whole: [Bool], at: Int, width: Int) {
  about cut.is_prefix_of(whole), unsigned(cut, at, width)
  claim if cut.is_prefix_of(whole) and unsigned(cut, at, width) is some(part) {
    unsigned(whole, at, width) == part
  }
}

proof fn zeros_ignore_the_rest(cut: [Bool], whole: [Bool], at: Int) {
  about cut.is_prefix_of(whole), zeros(cut, at)
  claim if cut.is_prefix_of(whole) and zeros(cut, at) is some(part) { zeros(whole, at) == part }
}

proof fn below_ignores_the_rest(cut: [Bool], whole: [Bool], at: Int, bound: Int) {
  about cut.is_prefix_of(whole), below(cut, at, bound)
  claim if cut.is_prefix_of(whole) and below(cut, at, bound) is some(part) {
    below(whole, at, bound) == part
  }
}

proof fn natural_ignores_the_rest(cut: [Bool], whole: [Bool], at: Int, order: Int, most: Int) {
  about cut.is_prefix_of(whole), natural(cut, at, order, most)
  claim if cut.is_prefix_of(whole) and natural(cut, at, order, most) is some(part) {
    natural(whole, at, order, most) == part
  }
}

proof fn signed_ignores_the_rest(cut: [Bool], whole: [Bool], at: Int, order: Int, most: Int) {
  about cut.is_prefix_of(whole), signed(cut, at, order, most)
  claim if cut.is_prefix_of(whole) and signed(cut, at, order, most) is some(part) {
    signed(whole, at, order, most) == part
  }
}
