part of promises

pub proof fn a_kept_show_keeps_its_rows(
  allowance: Allowance,
  written: [Row],
  intended: Show,
  given: Show,
) {
  require sheet.is_show_of(intended, written),
    rounded.keeps_rounded_show(allowance, intended, given),
    show.is_rectangular(given)
  require sheet.has_no_repeats(written), allowance.is_rounded == sheet.has_remainders(written)
  claim keeps_rows(allowance.rules, written, sheet.rows_of(given))

  printed = sheet.rows_of(given)
  rows_so_far(given, given.formations.size, 0)

  prove every meant in written {
    every row in printed {
      if same_numbers(meant, row) { is_within_tolerance(allowance.rules, meant, row) }
    }
  } by {
    row_keeps_its_tolerance(allowance, intended, given, meant, row)
  }

  prove every mine in printed {
    every yours in printed {
      every my_meant in written {
        every your_meant in written {
          if mine.formation == yours.formation
              and are_too_close(allowance.rules, mine, yours)
              and same_numbers(my_meant, mine)
              and same_numbers(your_meant, yours) {
            may_be_close(allowance.rules, (my_meant, mine), (your_meant, yours))
          }
        }
      }
    }
  } by {
    rows_keep_their_spacing(allowance, intended, given, (my_meant, mine), (your_meant, yours))
  }

  prove every mine in printed {
    every yours in printed {
      every my_meant in written {
        every your_meant in written {
          if mine.formation == yours.formation
              and same_numbers(my_meant, mine)
              and same_numbers(your_meant, yours)
              and are_too_close(allowance.rules, my_meant, your_meant) {
            is_hardly_closer((my_meant, mine), (your_meant, yours))
          }
        }
      }
    }
  } by {
    rows_keep_their_spacing(allowance, intended, given, (my_meant, mine), (your_meant, yours))
  }
}

pub proof fn a_safe_code_catches_slips(sent: Str) {
  claim if slips.is_safe(symbols_in(sent)) { catches_slips(sent) }

  if symbols_in(sent).size <= 15_000 and slips.is_safe(symbols_in(sent)) {
    prove every typed: Str {
      if decode(typed) returns _ { not are_a_slip_apart(symbols_in(sent), symbols_in(typed)) }
    } by {
      no_slip_is_accepted(symbols_in(sent), symbols_in(typed))
    }
  }
}

proof fn no_slip_is_accepted(sent: [typing.Symbol], typed: [typing.Symbol]) {
  require sent.size <= 15_000, slips.is_safe(sent)
  claim if are_a_slip_apart(sent, typed) { typed.size <= 15_001 and not slips.is_accepted(typed) }

  prove every at in 0..typed.size {
    if typed[..at] + typed[at + 1..] == sent { typed == sent[..at] + [typed[at]] + sent[at..] }
  }
}

spec fn corresponds(intended: Show, given: Show, meant: Row, row: Row) -> Bool {
  show.is_valid(intended)
    and show.is_rectangular(given)
    and sheet.has_row(intended, meant)
    and sheet.has_row(given, row)
    and same_numbers(meant, row)
    and is_whole(row)
}

spec fn is_whole(row: Row) -> Bool { row.x_remainder == 0 and row.y_remainder == 0 }

// Returns where a number is in a list that has it.
spec fn position(numbers: [show.Number], number: show.Number) -> Int {
  numbers.find_where(other => other == number) else 0
}

proof fn row_keeps_its_tolerance(
  allowance: Allowance,
  intended: Show,
  given: Show,
  meant: Row,
  row: Row,
) {
  require rounded.keeps_rounded_show(allowance, intended, given),
    corresponds(intended, given, meant, row)
  require allowance.is_rounded or is_whole(meant)
  claim is_within_tolerance(allowance.rules, meant, row)

  leeway_is_enough(allowance, meant, row)
}

proof fn leeway_is_enough(allowance: Allowance, meant: Row, row: Row) {
  require allowance.is_rounded or is_whole(meant), is_whole(row)
  require squared_gap(meant.mark, row.mark) <= allowance.leeway() * allowance.leeway()
  require if allowance.rules.named.has(meant.dancer) { row.mark == meant.mark }
  claim is_within_tolerance(allowance.rules, meant, row)

  (across, along) = (meant.mark.x - row.mark.x, meant.mark.y - row.mark.y)
  rounding_moves_little(across, meant.x_remainder, allowance.leeway(), 500_000)
  rounding_moves_little(along, meant.y_remainder, allowance.leeway(), 500_000)
}

proof fn protected_gap_is_enough(allowance: Allowance, a: Row, b: Row) {
  require allowance.is_rounded or (is_whole(a) and is_whole(b))
  require squared_gap(a.mark, b.mark) < allowance.protected_gap() * allowance.protected_gap()
  claim are_too_close(allowance.rules, a, b)

  (across, along) = (a.mark.x - b.mark.x, a.mark.y - b.mark.y)
  rounding_moves_little(across, a.x_remainder - b.x_remainder, allowance.protected_gap(), 1_000_000)
  rounding_moves_little(along, a.y_remainder - b.y_remainder, allowance.protected_gap(), 1_000_000)
}

// Bounds the terms that a remainder adds to the square of a length.
proof fn rounding_moves_little(length: Int, remainder: Int, longest: Int, most: Int) {
  require longest >= 0, length * length <= longest * longest, -most <= remainder <= most
  claim length * remainder <= longest * most and remainder * remainder <= most * most
}

proof fn rows_keep_their_spacing(
  allowance: Allowance,
  intended: Show,
  given: Show,
  mine: (Row, Row),
  yours: (Row, Row),
) {
  require rounded.keeps_rounded_show(allowance, intended, given),
    mine.1.formation == yours.1.formation
  require corresponds(intended, given, mine.0, mine.1),
    corresponds(intended, given, yours.0, yours.1)
  require allowance.is_rounded or (is_whole(mine.0) and is_whole(yours.0))
  require if same_numbers(mine.0, yours.0) { mine.0 == yours.0 }
  claim if are_too_close(allowance.rules, mine.1, yours.1) {
    may_be_close(allowance.rules, mine, yours)
  }

  claim if are_too_close(allowance.rules, mine.0, yours.0) { is_hardly_closer(mine, yours) }

  f = position(given.formations, mine.1.formation)
  every_pair_is_kept(
    allowance,
    intended.marks[f],
    given.marks[f],
    position(given.dancers, mine.1.dancer),
    position(given.dancers, yours.1.dancer),
  )

  if squared_gap(mine.0.mark, yours.0.mark)
      < allowance.protected_gap() * allowance.protected_gap() {
    protected_gap_is_enough(allowance, mine.0, yours.0)
  }

  if mine.1.dancer != yours.1.dancer and are_too_close(allowance.rules, mine.0, yours.0) {
    squeeze_is_small_enough(allowance, mine, yours)
  }
}

proof fn every_pair_is_kept(
  allowance: Allowance,
  intended: [show.Mark],
  given: [show.Mark],
  a: Int,
  b: Int,
) {
  require rounded.keeps_rounded_formation(allowance, intended, given),
    0 <= a < given.size,
    0 <= b < given.size
  claim a == b
    or rounded.keeps_rounded_pair(allowance, (intended[a], intended[b]), (given[a], given[b]))
}

pub proof fn squeeze_is_small_enough(allowance: Allowance, mine: (Row, Row), yours: (Row, Row)) {
  require rounded.keeps_rounded_pair(
    allowance,
    (mine.0.mark, yours.0.mark),
    (mine.1.mark, yours.1.mark),
  )
  require allowance.is_rounded or (is_whole(mine.0) and is_whole(yours.0))
  require is_whole(mine.1), is_whole(yours.1), are_too_close(allowance.rules, mine.0, yours.0)
  claim is_hardly_closer(mine, yours)

  (before, after) = (squared_gap(mine.0.mark, yours.0.mark), squared_gap(mine.1.mark, yours.1.mark))
  prove precise_squared_gap(mine.1, yours.1) == after * 1_000_000_000_000
  if after < allowance.rules.spacing * allowance.rules.spacing {
    prove show.shrinks_at_most(before, after, allowance.squeeze())
    if allowance.is_rounded {
      // In nanometres, the pair is given `gap`, had at most 8 mm more between its rounded marks,
      // and so had at most 10 mm more in the sheet.
      gap = root(after * 1_000_000_000_000)
      shrinking_from(before * 1_000_000_000_000, after * 1_000_000_000_000, 8_000_000, gap + 1)
      rounding_stretches_little(mine.0, yours.0, gap + 8_000_001)
      shrinking_to(precise_squared_gap(mine.0, yours.0), after * 1_000_000_000_000, 10_000_000, gap)
    }
  }
}

// The square root, rounded down.
spec fn root(square: Int) -> Int {
  claim result >= 0 and (square < 0 or result * result <= square < (result + 1) * (result + 1))
  decreases square

  if square <= 0 { return 0 }
  below = root(square - 1)
  if (below + 1) * (below + 1) <= square { below + 1 } else { below }
}

proof fn shrinking_from(before: Int, after: Int, loss: Int, length: Int) {
  require show.shrinks_at_most(before, after, loss), loss >= 0, length >= 0
  require after <= length * length
  claim before <= (length + loss) * (length + loss)

  squares_keep_order(2 * loss * length, before - after - loss * loss)
}

proof fn shrinking_to(before: Int, after: Int, loss: Int, length: Int) {
  require before <= (length + loss) * (length + loss), loss >= 0, length >= 0
  require after >= length * length
  claim show.shrinks_at_most(before, after, loss)

  mul_monotonic(length * length, after, 4 * loss * loss)
  squares_keep_order(before - after - loss * loss, 2 * loss * length)
}

proof fn squares_keep_order(a: Int, b: Int) {
  claim if 0 <= a < b { a * a < b * b }
}

proof fn rounding_stretches_little(a: Row, b: Row, length: Int) {
  require length >= 0, squared_gap(a.mark, b.mark) * 1_000_000_000_000 <= length * length
  claim precise_squared_gap(a, b) <= (length + 1_500_000) * (length + 1_500_000)

  across = (a.mark.x - b.mark.x) * nanometres_per_millimetre
  along = (a.mark.y - b.mark.y) * nanometres_per_millimetre
  sides_exceed_diagonal_little(across.abs(), along.abs(), length)
  rounding_moves_little(across, a.x_remainder - b.x_remainder, across.abs(), 1_000_000)
  rounding_moves_little(along, a.y_remainder - b.y_remainder, along.abs(), 1_000_000)
}

proof fn sides_exceed_diagonal_little(across: Int, along: Int, diagonal: Int) {
  require across * across + along * along <= diagonal * diagonal, diagonal >= 0
  claim 2 * (across + along) <= 3 * diagonal
}

proof fn rows_so_far(routine: Show, f: Int, d: Int) {
  require show.is_valid(routine), 0 <= f <= routine.formations.size, 0 <= d <= routine.dancers.size
  require d == 0 or f < routine.formations.size
  decreases (f, d)

  spec rows = sheet.rows_before(routine, f, d)
  claim is_in_dancing_order(rows)
  claim every row in rows { sheet.has_row(routine, row) and is_whole(row) }
  claim every row in rows {
    f == routine.formations.size
      or row.formation < routine.formations[f]
      or (row.formation == routine.formations[f] and d > 0 and row.dancer <= routine.dancers[d - 1])
  }

  claim every i in 0..routine.formations.size {
    every j in 0..routine.dancers.size {
      if i < f or (i == f and j < d) {
        sheet.has_mark(rows, routine.formations[i], routine.dancers[j])
      }
    }
  }

  if d > 0 {
    rows_so_far(routine, f, d - 1)
  } else if f > 0 {
    rows_so_far(routine, f - 1, routine.dancers.size)
  }
}
