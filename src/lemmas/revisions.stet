// From the checks on a revised show to what they mean for its rows.
part of promises

// The sheet has been read from these rows.
pub spec fn is_sheet_of(written: Sheet, rows: [Row]) -> Bool {
  sheet.is_show_of(written.routine, rows)
    and sheet.is_arrangement_of(written, rows)
    and sheet.has_no_repeats(rows)
}

pub proof fn precise_marks_keep_their_rows(rules: Rules, rows: [Row], written: Sheet, given: Show) {
  require is_sheet_of(written, rows),
    show.is_valid(given),
    precise.keeps_precise_show(rules, written, given)
  claim keeps_rows(rules, rows, sheet.rows_of(given))

  printed = sheet.rows_of(given)
  rows_so_far(given, given.formations.size, 0)
  prove every meant in rows {
    every row in printed {
      if same_numbers(meant, row) { is_within_tolerance(rules, meant, row) }
    }
  } by {
    precise_rows_keep_the_rules(rules, rows, written, given, (meant, row), (meant, row))
  }

  prove every mine in printed {
    every yours in printed {
      every my_meant in rows {
        every your_meant in rows {
          if mine.formation == yours.formation
              and same_numbers(my_meant, mine)
              and same_numbers(your_meant, yours) {
            keeps_promised_pair(rules, (my_meant, mine), (your_meant, yours))
          }
        }
      }
    }
  } by {
    precise_rows_keep_the_rules(rules, rows, written, given, (my_meant, mine), (your_meant, yours))
  }
}

proof fn precise_rows_keep_the_rules(
  rules: Rules,
  rows: [Row],
  written: Sheet,
  given: Show,
  mine: (Row, Row),
  yours: (Row, Row),
) {
  require is_sheet_of(written, rows),
    show.is_valid(given),
    precise.keeps_precise_show(rules, written, given)
  require rows.has(mine.0), is_printed(given, mine.1), same_numbers(mine.0, mine.1)
  require rows.has(yours.0), is_printed(given, yours.1), same_numbers(yours.0, yours.1)
  require mine.1.formation == yours.1.formation
  claim is_within_tolerance(rules, mine.0, mine.1) and keeps_promised_pair(rules, mine, yours)

  f = position(given.formations, mine.1.formation)
  (a, b) = (position(given.dancers, mine.1.dancer), position(given.dancers, yours.1.dancer))
  rows_are_in_their_place(rows, written, given, mine.0, mine.1)
  rows_are_in_their_place(rows, written, given, yours.0, yours.1)
  precise.any_pair_is_kept(rules, written.rows[f], given.marks[f], a, b)
}

spec fn is_printed(routine: Show, row: Row) -> Bool {
  show.is_valid(routine) and sheet.has_row(routine, row) and is_whole(row)
}

proof fn rows_are_in_their_place(rows: [Row], written: Sheet, given: Show, meant: Row, row: Row) {
  require is_sheet_of(written, rows),
    rows.has(meant),
    is_printed(given, row),
    same_numbers(meant, row)
  require given.dancers == written.routine.dancers, given.formations == written.routine.formations

  spec f = position(given.formations, row.formation)
  spec d = position(given.dancers, row.dancer)
  claim 0 <= f < given.formations.size and 0 <= d < given.dancers.size
  claim written.rows[f][d] == meant and row == precise.printed(meant, given.marks[f][d])
}

// Each of a show's marks is among its rows.
proof fn a_mark_has_its_row(routine: Show, f: Int, d: Int) {
  require show.is_valid(routine), 0 <= f < routine.formations.size, 0 <= d < routine.dancers.size
  claim sheet.rows_of(routine).has(sheet.row_at(routine, f, d))

  rows_so_far(routine, routine.formations.size, 0)
}

pub proof fn a_fair_revision_revises_its_rows(
  rules: Rules,
  rows: [Row],
  written: Sheet,
  held: Show,
  given: Show,
) {
  require is_sheet_of(written, rows), show.is_valid(held), show.is_valid(given)
  require staying.is_fair_revision(rules, written, held, given)
  claim revises_rows(rules, rows, sheet.rows_of(held), sheet.rows_of(given))

  precise_marks_keep_their_rows(rules, rows, written, given)
  rows_so_far(held, held.formations.size, 0)
  rows_so_far(given, given.formations.size, 0)
  prove every learned in sheet.rows_of(held) {
    every mine in sheet.rows_of(given) {
      every meant in rows {
        if same_numbers(learned, mine) and same_numbers(meant, mine) and learned.mark != mine.mark {
          not is_within_tolerance(rules, meant, learned)
            or crowds_someone(rules, rows, sheet.rows_of(given), (meant, learned))
        }
      }
    }
  } by {
    a_move_was_needed(rules, rows, written, held, given, meant, learned, mine)
  }
}

proof fn a_move_was_needed(
  rules: Rules,
  rows: [Row],
  written: Sheet,
  held: Show,
  given: Show,
  meant: Row,
  learned: Row,
  mine: Row,
) {
  require is_sheet_of(written, rows), staying.is_fair_revision(rules, written, held, given)
  require rows.has(meant), is_printed(held, learned), is_printed(given, mine)
  require same_numbers(learned, mine), same_numbers(meant, mine), learned.mark != mine.mark
  claim not is_within_tolerance(rules, meant, learned)
    or crowds_someone(rules, rows, sheet.rows_of(given), (meant, learned))

  (f, d) = (position(given.formations, mine.formation), position(given.dancers, mine.dancer))
  rows_are_in_their_place(rows, written, given, meant, mine)
  show.a_mark_is_under_its_numbers(
    held,
    position(held.formations, learned.formation),
    position(held.dancers, learned.dancer),
  )
  prove not staying.could_stay(rules, written.rows[f], given.marks[f], d, learned.mark)
  prove every other in 0..given.dancers.size {
    if other != d
        and not precise.keeps_precise_pair(
          rules,
          meant,
          learned.mark,
          written.rows[f][other],
          given.marks[f][other],
        ) {
      crowds_someone(rules, rows, sheet.rows_of(given), (meant, learned))
    }
  } by {
    a_mark_has_its_row(given, f, other)
    prove rows.has(written.rows[f][other])
  }
}

// The check asks no more than the rules do, so marks that keep them are never revised.
pub proof fn rows_that_keep_the_rules_pass(rules: Rules, rows: [Row], written: Sheet, given: Show) {
  require is_sheet_of(written, rows),
    show.is_valid(given),
    keeps_rows(rules, rows, sheet.rows_of(given))
  claim precise.keeps_precise_show(rules, written, given)

  rows_so_far(given, given.formations.size, 0)
  the_same_rows_have_the_same_numbers(rows, written.routine, sheet.rows_of(given), given)
  prove every f in 0..written.rows.size {
    every a in 0..given.dancers.size {
      every b in 0..=a {
        precise.keeps_precise_tolerance(rules, written.rows[f][a], given.marks[f][a])
          and precise.keeps_precise_pair(
            rules,
            written.rows[f][a],
            given.marks[f][a],
            written.rows[f][b],
            given.marks[f][b],
          )
      }
    }
  } by {
    a_mark_has_its_row(given, f, b)
    kept_rows_pass(
      rules,
      rows,
      sheet.rows_of(given),
      (written.rows[f][a], sheet.row_at(given, f, a)),
      (written.rows[f][b], sheet.row_at(given, f, b)),
    )
  }
}

proof fn kept_rows_pass(
  rules: Rules,
  rows: [Row],
  printed: [Row],
  mine: (Row, Row),
  yours: (Row, Row),
) {
  require keeps_rows(rules, rows, printed), mine.1.formation == yours.1.formation
  require rows.has(mine.0), printed.has(mine.1), mine.1 == precise.printed(mine.0, mine.1.mark)
  require rows.has(yours.0), printed.has(yours.1), yours.1 == precise.printed(yours.0, yours.1.mark)
  claim precise.keeps_precise_tolerance(rules, mine.0, mine.1.mark)
  claim precise.keeps_precise_pair(rules, mine.0, mine.1.mark, yours.0, yours.1.mark)

  precise.the_rules_are_the_promised_ones(rules, mine.0, mine.1.mark, yours.0, yours.1.mark)
}

proof fn the_same_rows_have_the_same_numbers(rows: [Row], a: Show, others: [Row], b: Show) {
  require sheet.is_show_of(a, rows), sheet.is_show_of(b, others)
  require every row in rows { sheet.has_mark(others, row.formation, row.dancer) }
  require every row in others { sheet.has_mark(rows, row.formation, row.dancer) }
  claim a.dancers == b.dancers and a.formations == b.formations

  numbers_carry_over(rows, a, others, b)
  numbers_carry_over(others, b, rows, a)
}

proof fn numbers_carry_over(rows: [Row], a: Show, others: [Row], b: Show) {
  require sheet.is_show_of(a, rows), sheet.is_show_of(b, others)
  require every row in rows { sheet.has_mark(others, row.formation, row.dancer) }
  claim every dancer in a.dancers { b.dancers.has(dancer) }
  claim every formation in a.formations { b.formations.has(formation) }
}

spec fn is_intact_frame(symbols: [typing.Symbol]) -> Bool {
  typing.is_intact(symbols) and frame.is_framed(symbols[..symbols.size - 4])
}

// The third symbol gives away any slip that comes after it, and the checksum catches the rest.
proof fn no_slip_leaves_a_frame(longer: [typing.Symbol], shorter: [typing.Symbol]) {
  claim not (is_intact_frame(longer) and is_intact_frame(shorter) and has_one_more(longer, shorter))

  if is_intact_frame(longer) and is_intact_frame(shorter) {
    prove every at in 0..longer.size { longer[..at] + longer[at + 1..] != shorter } by {
      if at <= 2 { typing.early_slip_is_caught(longer, shorter, at) }
    }
  }
}
