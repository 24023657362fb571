// What a dancer can count on, from the sheet to the rows that `decode` prints. None of this runs.
// The checks that do run have spec functions of their own, `keeps_rounded_…` for a code and
// `keeps_precise_…` for a revision, and the lemmas show that each is enough for these promises.
part lemmas/promises, lemmas/revisions

import ./coder { decode, decode_revision }
import ./frame
import ./grammar
import ./precise
import ./rounded { Allowance }
import ./sheet { Row, Sheet, nanometres_per_millimetre }
import ./show { Rules, Show, squared_gap }
import ./slips
import ./staying
import ./typing { is_legible, symbols_in }

// `written` is the choreographer's sheet, and `printed` is what its code expands into.
pub spec fn keeps_rows(rules: Rules, written: [Row], printed: [Row]) -> Bool {
  is_in_dancing_order(printed)
    and every row in written { sheet.has_mark(printed, row.formation, row.dancer) }
    and every row in printed { sheet.has_mark(written, row.formation, row.dancer) }
    and keeps_tolerance(rules, written, printed)
    and keeps_spacing(rules, written, printed)
    and keeps_close_pairs_apart(rules, written, printed)
}

// `sent` is what the dancers held before the revision. A sent mark that isn't kept is out of
// tolerance, or couldn't be put back, alone, among the revised marks.
pub spec fn revises_rows(rules: Rules, written: [Row], sent: [Row], printed: [Row]) -> Bool {
  keeps_rows(rules, written, printed) and every learned in sent {
    every mine in printed {
      every meant in written {
        if same_numbers(learned, mine) and same_numbers(meant, mine) and learned.mark != mine.mark {
          not is_within_tolerance(rules, meant, learned)
            or crowds_someone(rules, written, printed, (meant, learned))
        }
      }
    }
  }
}

spec fn crowds_someone(rules: Rules, written: [Row], printed: [Row], mine: (Row, Row)) -> Bool {
  any yours in printed {
    any your_meant in written {
      yours.formation == mine.1.formation
        and yours.dancer != mine.1.dancer
        and same_numbers(your_meant, yours)
        and not keeps_promised_pair(rules, mine, (your_meant, yours))
    }
  }
}

// The rows ascend by formation and then by dancer, so nobody has two in one formation.
spec fn is_in_dancing_order(rows: [Row]) -> Bool {
  every later in 0..rows.size {
    every earlier in 0..later { comes_before(rows[earlier], rows[later]) }
  }
}

spec fn comes_before(a: Row, b: Row) -> Bool {
  a.formation < b.formation or (a.formation == b.formation and a.dancer < b.dancer)
}

spec fn keeps_tolerance(rules: Rules, written: [Row], printed: [Row]) -> Bool {
  every meant in written {
    every given in printed {
      if same_numbers(meant, given) { is_within_tolerance(rules, meant, given) }
    }
  }
}

// A code has only whole millimetres, so it gives the nearest to a dancer who's named, or to
// everyone if there's no tolerance at all.
pub spec fn is_within_tolerance(rules: Rules, meant: Row, given: Row) -> Bool {
  if rules.named.has(meant.dancer) { return given.mark == meant.mark }
  precise_squared_gap(meant, given) <= precise_square(rules.tolerance)
    or (rules.tolerance == 0 and given.mark == meant.mark)
}

// Whoever is named has a mark in each of the sheet's formations, and on neither axis is it more
// than half a millimetre from the sheet's own.
pub proof fn named_dancers_get_their_own_marks(
  rules: Rules,
  written: [Row],
  printed: [Row],
  meant: Row,
) {
  require keeps_rows(rules, written, printed), written.has(meant), rules.named.has(meant.dancer)
  claim sheet.has_mark(printed, meant.formation, meant.dancer)
  claim every given in printed {
    if same_numbers(meant, given) {
      is_nearest(given.mark.x, meant.mark.x * nanometres_per_millimetre + meant.x_remainder)
        and is_nearest(given.mark.y, meant.mark.y * nanometres_per_millimetre + meant.y_remainder)
    }
  }
}

spec fn is_nearest(millimetres: Int, nanometres: Int) -> Bool {
  -500_000 <= millimetres * 1_000_000 - nanometres <= 500_000
}

spec fn keeps_spacing(rules: Rules, written: [Row], printed: [Row]) -> Bool {
  every mine in printed {
    every yours in printed {
      if mine.formation == yours.formation and are_too_close(rules, mine, yours) {
        every my_meant in written {
          every your_meant in written {
            if same_numbers(my_meant, mine) and same_numbers(your_meant, yours) {
              may_be_close(rules, (my_meant, mine), (your_meant, yours))
            }
          }
        }
      }
    }
  }
}

// Either the choreographer put them too close, or each has the millimetre that's nearest to their
// own mark. Each pair of rows is what was meant and what was given.
spec fn may_be_close(rules: Rules, mine: (Row, Row), yours: (Row, Row)) -> Bool {
  are_too_close(rules, mine.0, yours.0)
    or (mine.1.mark == mine.0.mark and yours.1.mark == yours.0.mark)
}

spec fn keeps_close_pairs_apart(rules: Rules, written: [Row], printed: [Row]) -> Bool {
  every mine in printed {
    every yours in printed {
      every my_meant in written {
        every your_meant in written {
          if mine.formation == yours.formation
              and same_numbers(my_meant, mine)
              and same_numbers(your_meant, yours)
              and are_too_close(rules, my_meant, your_meant) {
            is_hardly_closer((my_meant, mine), (your_meant, yours))
          }
        }
      }
    }
  }
}

// They're at most 0.01 m closer than the choreographer put them.
spec fn is_hardly_closer(mine: (Row, Row), yours: (Row, Row)) -> Bool {
  show.shrinks_at_most(
    precise_squared_gap(mine.0, yours.0),
    precise_squared_gap(mine.1, yours.1),
    10 * nanometres_per_millimetre,
  )
}

// Both rules of spacing, for one pair.
pub spec fn keeps_promised_pair(rules: Rules, mine: (Row, Row), yours: (Row, Row)) -> Bool {
  (if are_too_close(rules, mine.1, yours.1) { may_be_close(rules, mine, yours) })
    and (if are_too_close(rules, mine.0, yours.0) { is_hardly_closer(mine, yours) })
}

spec fn same_numbers(a: Row, b: Row) -> Bool { a.formation == b.formation and a.dancer == b.dancer }

pub spec fn are_too_close(rules: Rules, a: Row, b: Row) -> Bool {
  precise_squared_gap(a, b) < precise_square(rules.spacing)
}

// These are in square nanometres, so that a mark is where the sheet had it before it was rounded.
pub spec fn precise_squared_gap(a: Row, b: Row) -> Int {
  across = (a.mark.x - b.mark.x) * nanometres_per_millimetre + a.x_remainder - b.x_remainder
  along = (a.mark.y - b.mark.y) * nanometres_per_millimetre + a.y_remainder - b.y_remainder
  across * across + along * along
}

spec fn precise_square(millimetres: Int) -> Int {
  millimetres * millimetres * nanometres_per_millimetre * nanometres_per_millimetre
}

// A code of up to 15,000 characters is refused with any one character left out or added. Spaces and
// hyphens aren't counted, in the code or as a slip.
pub spec fn catches_slips(sent: Str) -> Bool {
  symbols_in(sent).size > 15_000 or every typed: Str {
    if decode(typed) returns _ { not are_a_slip_apart(symbols_in(sent), symbols_in(typed)) }
  }
}

spec fn are_a_slip_apart(a: [typing.Symbol], b: [typing.Symbol]) -> Bool {
  has_one_more(a, b) or has_one_more(b, a)
}

spec fn has_one_more(longer: [typing.Symbol], shorter: [typing.Symbol]) -> Bool {
  any at in 0..longer.size { longer[..at] + longer[at + 1..] == shorter }
}

// Up to four characters in a row may be typed wrongly, anywhere in a code of any length. That
// covers one wrong character, and two neighbors swapped. Spaces and hyphens aren't counted.
pub proof fn a_typo_is_refused(
  sent: Str,
  typed: Str,
  before: Str,
  right: Str,
  wrong: Str,
  after: Str,
) {
  require sent == before + right + after, typed == before + wrong + after
  require symbols_in(wrong).size == symbols_in(right).size <= 4,
    symbols_in(wrong) != symbols_in(right)
  claim if decode(sent) succeeds { decode(typed) fails }

  typing.symbols_in_parts(sent, before, right, after)
  typing.symbols_in_parts(typed, before, wrong, after)
  if typing.is_intact(symbols_in(sent)) and typing.is_intact(symbols_in(typed)) {
    typing.short_burst_is_caught(symbols_in(sent), symbols_in(typed), symbols_in(before).size)
  }
}

pub proof fn a_stray_character_is_refused(typed: Str) {
  require not is_legible(typed)
  claim decode(typed) fails
}

// Case, spaces, hyphens and look-alike letters make no difference.
pub proof fn only_the_symbols_matter(sent: Str, typed: Str) {
  require is_legible(typed), symbols_in(typed) == symbols_in(sent)
  claim if decode(sent) returns marks { decode(typed) == marks }
}

// It doesn't matter where the message is cut, or whether what's left happens to pass the checksum.
pub proof fn a_cut_message_is_refused(sent: Str, received: Str, lost: Str) {
  require sent == received + lost, symbols_in(lost).size > 0
  claim if decode(sent) succeeds { decode(received) fails }

  (cut, whole) = (symbols_in(received), symbols_in(sent))
  if cut.size >= 4 {
    grammar.no_code_starts_another(cut[..cut.size - 4], whole[..whole.size - 4])
  }
}

// A revision is refused after the same typos as a code.
pub proof fn a_typo_in_a_revision_is_refused(
  held: Show,
  sent: Str,
  typed: Str,
  before: Str,
  right: Str,
  wrong: Str,
  after: Str,
) {
  require show.is_valid(held), sent == before + right + after, typed == before + wrong + after
  require symbols_in(wrong).size == symbols_in(right).size <= 4,
    symbols_in(wrong) != symbols_in(right)
  claim if decode_revision(held, sent) succeeds { decode_revision(held, typed) fails }

  typing.symbols_in_parts(sent, before, right, after)
  typing.symbols_in_parts(typed, before, wrong, after)
  if typing.is_intact(symbols_in(sent)) and typing.is_intact(symbols_in(typed)) {
    typing.short_burst_is_caught(symbols_in(sent), symbols_in(typed), symbols_in(before).size)
  }
}

pub proof fn only_a_revisions_symbols_matter(held: Show, sent: Str, typed: Str) {
  require show.is_valid(held)
  claim if not is_legible(typed) { decode_revision(held, typed) fails }
  claim if is_legible(typed)
      and symbols_in(typed) == symbols_in(sent)
      and decode_revision(held, sent) returns marks {
    decode_revision(held, typed) == marks
  }
}

pub proof fn a_cut_revision_is_refused(held: Show, sent: Str, received: Str, lost: Str) {
  require show.is_valid(held), sent == received + lost, symbols_in(lost).size > 0
  claim if decode_revision(held, sent) succeeds { decode_revision(held, received) fails }

  (cut, whole) = (symbols_in(received), symbols_in(sent))
  if cut.size >= 4 {
    frame.no_frame_starts_another(cut[..cut.size - 4], whole[..whole.size - 4])
  }
}

// A revision of any length is refused with one character left out or added.
pub proof fn a_slip_in_a_revision_is_refused(held: Show, sent: Str, typed: Str) {
  require show.is_valid(held), are_a_slip_apart(symbols_in(sent), symbols_in(typed))
  claim if decode_revision(held, sent) succeeds { decode_revision(held, typed) fails }

  no_slip_leaves_a_frame(symbols_in(sent), symbols_in(typed))
  no_slip_leaves_a_frame(symbols_in(typed), symbols_in(sent))
}
