part of promises

pub proof fn a_kept_show_keeps_its_rows(rules: Rules, written: [Row], intended: Show, given: Show) {
  require sheet.is_show_of(intended, written),
    show.keeps_show(rules, intended, given),
    show.is_rectangular(given)
  require sheet.has_no_repeats(written), rules.is_rounded == sheet.has_remainders(written)

  spec asked = Rules { tolerance: rules.tolerance, spacing: rules.spacing }
  claim keeps_rows(asked, written, sheet.rows_of(given))

  printed = sheet.rows_of(given)
  rows_so_far(given, given.formations.size, 0)

  prove every meant in written {
    every row in printed {
      if same_numbers(meant, row) { is_within_tolerance(asked, meant, row) }
    }
  } by {
    row_keeps_its_tolerance(rules, intended, given, meant, row)
  }

  prove every mine in printed {
    every yours in printed {
      every my_meant in written {
        every your_meant in written {
          if mine.formation == yours.formation
              and are_too_close(asked, mine, yours)
              and same_numbers(my_meant, mine)
              and same_numbers(your_meant, yours) {
            may_be_close(asked, (my_meant, mine), (your_meant, yours))
          }
        }
      }
    }
  } by {
    rows_keep_their_spacing(rules, intended, given, (my_meant, mine), (your_meant, yours))
  }
}

spec fn corresponds(intended: Show, given: Show, meant: Row, row: Row) -> Bool {
  show.is_valid(intended)
    and show.is_rectangular(given)
    and sheet.has_row(intended, meant)
    and sheet.has_row(given, row)
    and same_numbers(meant, row)
    and is_whole(row)
}

spec fn is_whole(row: Row) -> Bool { row.x_remainder == 0 and row.y_remainder == 0 }

// Returns where a number is in a list that has it.
spec fn position(numbers: [show.Number], number: show.Number) -> Int {
  numbers.find_where(other => other == number) else 0
}

proof fn row_keeps_its_tolerance(rules: Rules, intended: Show, given: Show, meant: Row, row: Row) {
  require show.keeps_show(rules, intended, given), corresponds(intended, given, meant, row)
  require rules.is_rounded or is_whole(meant)
  claim is_within_tolerance(rules, meant, row)

  leeway_is_enough(rules, meant, row)
}

proof fn leeway_is_enough(rules: Rules, meant: Row, row: Row) {
  require rules.is_rounded or is_whole(meant), is_whole(row)
  require squared_gap(meant.mark, row.mark) <= rules.leeway() * rules.leeway()
  claim is_within_tolerance(rules, meant, row)

  (across, along) = (meant.mark.x - row.mark.x, meant.mark.y - row.mark.y)
  rounding_moves_little(across, meant.x_remainder, rules.leeway(), 500_000)
  rounding_moves_little(along, meant.y_remainder, rules.leeway(), 500_000)
}

proof fn protected_gap_is_enough(rules: Rules, a: Row, b: Row) {
  require rules.is_rounded or (is_whole(a) and is_whole(b))
  require squared_gap(a.mark, b.mark) < rules.protected_gap() * rules.protected_gap()
  claim are_too_close(rules, a, b)

  (across, along) = (a.mark.x - b.mark.x, a.mark.y - b.mark.y)
  rounding_moves_little(across, a.x_remainder - b.x_remainder, rules.protected_gap(), 1_000_000)
  rounding_moves_little(along, a.y_remainder - b.y_remainder, rules.protected_gap(), 1_000_000)
}

// Bounds the terms that a remainder adds to the square of a length.
proof fn rounding_moves_little(length: Int, remainder: Int, longest: Int, most: Int) {
  require longest >= 0, length * length <= longest * longest, -most <= remainder <= most
  claim length * remainder <= longest * most and remainder * remainder <= most * most
}

proof fn rows_keep_their_spacing(
  rules: Rules,
  intended: Show,
  given: Show,
  mine: (Row, Row),
  yours: (Row, Row),
) {
  require show.keeps_show(rules, intended, given), mine.1.formation == yours.1.formation
  require corresponds(intended, given, mine.0, mine.1),
    corresponds(intended, given, yours.0, yours.1)
  require rules.is_rounded or (is_whole(mine.0) and is_whole(yours.0))
  require if same_numbers(mine.0, yours.0) { mine.0 == yours.0 }
  claim if are_too_close(rules, mine.1, yours.1) { may_be_close(rules, mine, yours) }

  f = position(given.formations, mine.1.formation)
  pair_keeps_its_spacing(
    rules,
    intended.marks[f],
    given.marks[f],
    position(given.dancers, mine.1.dancer),
    position(given.dancers, yours.1.dancer),
  )

  if squared_gap(mine.0.mark, yours.0.mark) < rules.protected_gap() * rules.protected_gap() {
    protected_gap_is_enough(rules, mine.0, yours.0)
  }
}

proof fn pair_keeps_its_spacing(
  rules: Rules,
  intended: [show.Mark],
  given: [show.Mark],
  a: Int,
  b: Int,
) {
  require show.keeps_formation(rules, intended, given), 0 <= a < given.size, 0 <= b < given.size
  claim if squared_gap(given[a], given[b]) < rules.spacing * rules.spacing {
    squared_gap(intended[a], intended[b]) < rules.protected_gap() * rules.protected_gap()
      or (given[a] == intended[a] and given[b] == intended[b])
      or a == b
  }
}

proof fn rows_so_far(routine: Show, f: Int, d: Int) {
  require show.is_valid(routine), 0 <= f <= routine.formations.size, 0 <= d <= routine.dancers.size
  require d == 0 or f < routine.formations.size
  decreases (f, d)

  spec rows = sheet.rows_before(routine, f, d)
  claim is_in_dancing_order(rows)
  claim every row in rows { sheet.has_row(routine, row) and is_whole(row) }
  claim every row in rows {
    f == routine.formations.size
      or row.formation < routine.formations[f]
      or (row.formation == routine.formations[f] and d > 0 and row.dancer <= routine.dancers[d - 1])
  }

  claim every i in 0..routine.formations.size {
    every j in 0..routine.dancers.size {
      if i < f or (i == f and j < d) {
        sheet.has_mark(rows, routine.formations[i], routine.dancers[j])
      }
    }
  }

  if d > 0 {
    rows_so_far(routine, f, d - 1)
  } else if f > 0 {
    rows_so_far(routine, f - 1, routine.dancers.size)
  }
}
