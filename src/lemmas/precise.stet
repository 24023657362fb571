part of precise

pub proof fn the_rules_are_the_promised_ones(
  rules: Rules,
  a: Row,
  given_a: Mark,
  b: Row,
  given_b: Mark,
) {
  claim keeps_precise_tolerance(rules, a, given_a)
    == promises.is_within_tolerance(rules, a, printed(a, given_a))
  claim keeps_precise_pair(rules, a, given_a, b, given_b)
    == promises.keeps_promised_pair(rules, (a, printed(a, given_a)), (b, printed(b, given_b)))
}

pub proof fn a_pair_is_the_same_either_way(
  rules: Rules,
  a: Row,
  given_a: Mark,
  b: Row,
  given_b: Mark,
) {
  claim keeps_precise_pair(rules, a, given_a, b, given_b)
    == keeps_precise_pair(rules, b, given_b, a, given_a)
}

pub proof fn any_pair_is_kept(rules: Rules, meant: [Row], given: [Mark], a: Int, b: Int) {
  require keeps_precise_formation(rules, meant, given), 0 <= a < meant.size, 0 <= b < meant.size
  claim keeps_precise_pair(rules, meant[a], given[a], meant[b], given[b])

  a_pair_is_the_same_either_way(rules, meant[a], given[a], meant[b], given[b])
}

// The nearest millimetres keep any rules.
pub proof fn the_nearest_marks_will_do(rules: Rules, meant: [Row], given: [Mark]) {
  require given.size == meant.size, every at in 0..meant.size { given[at] == meant[at].mark }
  claim keeps_precise_formation(rules, meant, given)

  prove every a in 0..meant.size {
    every b in 0..a {
      keeps_precise_pair(rules, meant[a], given[a], meant[b], given[b])
    }
  } by {
    the_nearest_pair_is_spaced(rules, meant[a], meant[b])
  }
}

proof fn the_nearest_pair_is_spaced(rules: Rules, a: Row, b: Row) {
  claim keeps_precise_pair(rules, a, a.mark, b, b.mark)

  if promises.are_too_close(rules, a, b) {
    allowance = Allowance { rules, is_rounded: true }
    promises.squeeze_is_small_enough(allowance, (a, printed(a, a.mark)), (b, printed(b, b.mark)))
  }
}
