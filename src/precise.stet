// The rules, judged from the sheet's own marks to the nanometre. A whole code can play safe with
// marks that were rounded, but a revision can't: a sent mark that only just keeps them has to stay.
part lemmas/precise

import ./promises
import ./rounded { Allowance }
import ./sheet { Row, Sheet, nanometres_per_millimetre }
import ./show { Mark, Rules, Show }

const square_millimetre = nanometres_per_millimetre * nanometres_per_millimetre

// This is in square nanometres.
fn squared_gap(a: Row, b: Row) -> i128 {
  claim result == promises.precise_squared_gap(a, b) and result >= 0

  across = (a.mark.x - b.mark.x) * nanometres_per_millimetre + a.x_remainder - b.x_remainder
  along = (a.mark.y - b.mark.y) * nanometres_per_millimetre + a.y_remainder - b.y_remainder
  i128(across) * across + i128(along) * along
}

// The row that `decode` prints for a dancer who's given this mark.
pub fn printed(meant: Row, given: Mark) -> Row {
  Row { formation: meant.formation, dancer: meant.dancer, mark: given }
}

// This and `keeps_precise_pair` apply the promises, which are about printed rows, to given marks.
pub spec fn keeps_precise_tolerance(rules: Rules, meant: Row, given: Mark) -> Bool {
  opaque

  promises.is_within_tolerance(rules, meant, printed(meant, given))
}

pub spec fn keeps_precise_pair(rules: Rules, a: Row, given_a: Mark, b: Row, given_b: Mark) -> Bool {
  opaque

  promises.keeps_promised_pair(rules, (a, printed(a, given_a)), (b, printed(b, given_b)))
}

pub fn is_near(rules: Rules, meant: Row, given: Mark) -> Bool {
  claim never panics
  claim result == keeps_precise_tolerance(rules, meant, given)

  if rules.named.has(meant.dancer) { return given == meant.mark }
  limit = i128(rules.tolerance * rules.tolerance) * square_millimetre
  squared_gap(meant, printed(meant, given)) <= limit
    or (rules.tolerance == 0 and given == meant.mark)
}

// Whether two dancers may be given these marks, by both rules of spacing.
pub fn are_spaced(rules: Rules, a: Row, given_a: Mark, b: Row, given_b: Mark) -> Bool {
  claim never panics
  claim result == keeps_precise_pair(rules, a, given_a, b, given_b)

  after = given_a.squared_distance(given_b)
  if after >= rules.spacing * rules.spacing { return true }
  before = squared_gap(a, b)
  if before >= i128(rules.spacing * rules.spacing) * square_millimetre {
    return given_a == a.mark and given_b == b.mark
  }

  is_hardly_closer(before, after)
}

// The most that a close pair may lose is 0.01 m, and this is its square in nanometres.
const squared_loss = 100 * square_millimetre

// `before` is in square nanometres, and `after` in square millimetres.
fn is_hardly_closer(before: i128, after: Size) -> Bool {
  require before >= 0, after <= show.max_coordinate * show.max_coordinate
  claim result == show.shrinks_at_most(before, after * square_millimetre, 10_000_000)

  excess = before - i128(after) * square_millimetre - squared_loss
  if excess <= 0 { return true }

  // The test is excess² <= 4 × limit, and it takes a quarter of each side to fit an i128.
  limit = i128(after) * square_millimetre * squared_loss
  (half, odd) = (excess / 2, excess % 2)
  half <= 10_000_000_000_000_000_000 and half * half + odd * (half + 1) <= limit
}

// Everyone has one mark, within tolerance, and is far enough from everyone else.
pub spec fn keeps_precise_formation(rules: Rules, meant: [Row], given: [Mark]) -> Bool {
  given.size == meant.size and every a in 0..meant.size {
    keeps_precise_tolerance(rules, meant[a], given[a]) and every b in 0..a {
      keeps_precise_pair(rules, meant[a], given[a], meant[b], given[b])
    }
  }
}

pub fn accept_formation(rules: Rules, meant: [Row], given: [Mark]) -> Bool {
  claim result == keeps_precise_formation(rules, meant, given)

  if given.size != meant.size { return false }
  for a in 0..meant.size {
    if not is_near(rules, meant[a], given[a]) { return false }
    for b in 0..a {
      if not are_spaced(rules, meant[a], given[a], meant[b], given[b]) { return false }
    }
  }

  true
}

pub spec fn keeps_precise_show(rules: Rules, written: Sheet, given: Show) -> Bool {
  given.dancers == written.routine.dancers
    and given.formations == written.routine.formations
    and given.marks.size == written.rows.size
    and every f in 0..written.rows.size {
      keeps_precise_formation(rules, written.rows[f], given.marks[f])
    }
}

pub fn accept(rules: Rules, written: Sheet, given: Show) -> Bool {
  claim result == keeps_precise_show(rules, written, given)

  if given.dancers != written.routine.dancers or given.formations != written.routine.formations {
    return false
  }

  if given.marks.size != written.rows.size { return false }
  for f in 0..written.rows.size {
    if not accept_formation(rules, written.rows[f], given.marks[f]) { return false }
  }

  true
}
