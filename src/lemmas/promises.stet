part of promises

pub proof fn a_kept_show_keeps_its_rows(rules: Rules, written: [Row], intended: Show, given: Show) {
  require sheet.is_show_of(intended, written),
    show.keeps_show(rules, intended, given),
    show.is_rectangular(given)
  claim keeps_rows(rules, written, sheet.rows_of(given))

  printed = sheet.rows_of(given)
  rows_so_far(given, given.formations.size, 0)

  prove every mine in printed {
    every yours in printed {
      every my_meant in written {
        every your_meant in written {
          if mine.formation == yours.formation
              and are_too_close(rules, mine, yours)
              and same_numbers(my_meant, mine)
              and same_numbers(your_meant, yours) {
            may_be_close(rules, (my_meant, mine), (your_meant, yours))
          }
        }
      }
    }
  } by {
    rows_keep_their_spacing(rules, intended, given, (my_meant, mine), (your_meant, yours))
  }
}

spec fn corresponds(intended: Show, given: Show, meant: Row, row: Row) -> Bool {
  show.is_valid(intended)
    and show.is_rectangular(given)
    and sheet.has_row(intended, meant)
    and sheet.has_row(given, row)
    and same_numbers(meant, row)
}

// Returns where a number is in a list that has it.
spec fn position(numbers: [show.Number], number: show.Number) -> Int {
  numbers.find_where(other => other == number) else 0
}

proof fn rows_keep_their_spacing(
  rules: Rules,
  intended: Show,
  given: Show,
  mine: (Row, Row),
  yours: (Row, Row),
) {
  require show.keeps_show(rules, intended, given), mine.1.formation == yours.1.formation
  require corresponds(intended, given, mine.0, mine.1),
    corresponds(intended, given, yours.0, yours.1)
  claim if are_too_close(rules, mine.1, yours.1) { may_be_close(rules, mine, yours) }

  f = position(given.formations, mine.1.formation)
  pair_keeps_its_spacing(
    rules,
    intended.marks[f],
    given.marks[f],
    position(given.dancers, mine.1.dancer),
    position(given.dancers, yours.1.dancer),
  )
}

proof fn pair_keeps_its_spacing(
  rules: Rules,
  intended: [show.Mark],
  given: [show.Mark],
  a: Int,
  b: Int,
) {
  require show.keeps_formation(rules, intended, given), 0 <= a < given.size, 0 <= b < given.size
  claim if squared_gap(given[a], given[b]) < rules.spacing * rules.spacing {
    squared_gap(intended[a], intended[b]) < rules.spacing * rules.spacing
  }
}

proof fn rows_so_far(routine: Show, f: Int, d: Int) {
  require show.is_valid(routine), 0 <= f <= routine.formations.size, 0 <= d <= routine.dancers.size
  require d == 0 or f < routine.formations.size
  decreases (f, d)

  spec rows = sheet.rows_before(routine, f, d)
  claim is_in_dancing_order(rows)
  claim every row in rows { sheet.has_row(routine, row) }
  claim every row in rows {
    f == routine.formations.size
      or row.formation < routine.formations[f]
      or (row.formation == routine.formations[f] and d > 0 and row.dancer <= routine.dancers[d - 1])
  }

  claim every i in 0..routine.formations.size {
    every j in 0..routine.dancers.size {
      if i < f or (i == f and j < d) {
        sheet.has_mark(rows, routine.formations[i], routine.dancers[j])
      }
    }
  }

  if d > 0 {
    rows_so_far(routine, f, d - 1)
  } else if f > 0 {
    rows_so_far(routine, f - 1, routine.dancers.size)
  }
}
