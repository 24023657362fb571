// What a dancer can count on when typing a code in. These are proofs, and none of it runs.
import ./coder { decode }
import ./typing { is_legible, symbols_in }

// Up to four characters in a row may be typed wrongly, anywhere in a code of any length. That
// covers one wrong character, and two neighbors swapped. Spaces and hyphens aren't counted.
pub proof fn a_typo_is_refused(
  sent: Str,
  typed: Str,
  before: Str,
  right: Str,
  wrong: Str,
  after: Str,
) {
  require sent == before + right + after, typed == before + wrong + after
  require symbols_in(wrong).size == symbols_in(right).size <= 4,
    symbols_in(wrong) != symbols_in(right)
  claim if decode(sent) succeeds { decode(typed) fails }

  typing.symbols_in_parts(sent, before, right, after)
  typing.symbols_in_parts(typed, before, wrong, after)
  if typing.is_intact(symbols_in(sent)) and typing.is_intact(symbols_in(typed)) {
    typing.short_burst_is_caught(symbols_in(sent), symbols_in(typed), symbols_in(before).size)
  }
}

pub proof fn a_stray_character_is_refused(typed: Str) {
  require not is_legible(typed)
  claim decode(typed) fails
}

// Case, spaces, hyphens and look-alike letters make no difference.
pub proof fn only_the_symbols_matter(sent: Str, typed: Str) {
  require is_legible(typed), symbols_in(typed) == symbols_in(sent)
  claim if decode(sent) returns marks { decode(typed) == marks }
}
