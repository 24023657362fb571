// The rules, judged from the sheet's marks once they're rounded to whole millimetres. This is how a
// whole code is checked. A revision is checked by precise.stet.

must not panic

import ./show { Distance, Mark, Number, Rules, Show, shrinks_at_most, squared_gap }

// What the rules allow for one sheet. If it was finer than a millimetre, the intended marks are
// rounded ones, and each may be up to 0.71 mm from where the choreographer put it. So they're
// allowed a little less.
pub data Allowance { rules: Rules, is_rounded: Bool }

pub fn Allowance.without_names(self) -> Allowance {
  Allowance { ..self, rules: @rules.without_names() }
}

// How far a dancer may be from their intended mark.
pub fn Allowance.leeway(self) -> Distance {
  if @is_rounded { max(@rules.tolerance - 1, 0) } else { @rules.tolerance }
}

// A pair whose intended marks are this far apart may have had its spacing in the sheet.
pub fn Allowance.protected_gap(self) -> Distance {
  if @is_rounded { max(@rules.spacing - 2, 0) } else { @rules.spacing }
}

// How much closer than its intended marks a pair may be brought, if it hasn't got its spacing.
pub fn Allowance.squeeze(self) -> Distance {
  if @is_rounded { 8 } else { 10 }
}

pub fn Allowance.is_near(self, intended: Mark, given: Mark) -> Bool {
  claim result == (squared_gap(intended, given) <= @leeway() * @leeway())

  intended.squared_distance(given) <= @leeway() * @leeway()
}

fn Allowance.protects(self, a: Mark, b: Mark) -> Bool {
  a.squared_distance(b) >= @protected_gap() * @protected_gap()
}

// Any other pair is meant to be so close that it may even share a mark.
pub fn Allowance.constrains(self, a: Mark, b: Mark) -> Bool {
  claim result or every given: (Mark, Mark) { keeps_rounded_pair(self, (a, b), given) }

  @protects(a, b) or a.squared_distance(b) > @squeeze() * @squeeze()
}

fn Allowance.are_apart(self, a: Mark, b: Mark) -> Bool {
  claim result == (squared_gap(a, b) >= @rules.spacing * @rules.spacing)

  a.squared_distance(b) >= @rules.spacing * @rules.spacing
}

// Whether two dancers who are meant to stand on the first marks may be given the second.
pub fn Allowance.accept_pair(self, intended: (Mark, Mark), given: (Mark, Mark)) -> Bool {
  claim result == keeps_rounded_pair(self, intended, given)

  if @are_apart(given.0, given.1) { return true }
  if @protects(intended.0, intended.1) { return given == intended }
  after = given.0.squared_distance(given.1)
  excess = intended.0.squared_distance(intended.1) - after - @squeeze() * @squeeze()
  excess <= 0 or i128(excess) * excess <= 4 * @squeeze() * @squeeze() * after
}

// A pair that had its spacing still has it, unless neither of them was moved. Any other pair is at
// most a little closer than it was.
pub spec fn keeps_rounded_pair(
  allowance: Allowance,
  intended: (Mark, Mark),
  given: (Mark, Mark),
) -> Bool {
  (before, after) = (squared_gap(intended.0, intended.1), squared_gap(given.0, given.1))
  if before >= allowance.protected_gap() * allowance.protected_gap() {
    after >= allowance.rules.spacing * allowance.rules.spacing or given == intended
  } else {
    shrinks_at_most(before, after, allowance.squeeze())
  }
}

// Everyone has one mark, within tolerance, and is far enough from everyone else.
pub spec fn keeps_rounded_formation(allowance: Allowance, intended: [Mark], given: [Mark]) -> Bool {
  given.size == intended.size and every a in 0..intended.size {
    squared_gap(intended[a], given[a]) <= allowance.leeway() * allowance.leeway()
      and every b in 0..a {
        keeps_rounded_pair(allowance, (intended[a], intended[b]), (given[a], given[b]))
      }
  }
}

// Those who are named have their very marks.
pub spec fn keeps_named(rules: Rules, dancers: [Number], intended: [Mark], given: [Mark]) -> Bool {
  every d in 0..dancers.size {
    if rules.named.has(dancers[d]) { given.get(d) == intended.get(d) }
  }
}

pub spec fn keeps_rounded_show(allowance: Allowance, intended: Show, given: Show) -> Bool {
  given.dancers == intended.dancers
    and given.formations == intended.formations
    and given.marks.size == intended.marks.size
    and every f in 0..intended.marks.size {
      keeps_rounded_formation(allowance, intended.marks[f], given.marks[f])
        and keeps_named(allowance.rules, intended.dancers, intended.marks[f], given.marks[f])
    }
}

pub proof fn a_show_keeps_itself(allowance: Allowance, routine: Show) {
  claim keeps_rounded_show(allowance, routine, routine)
}

fn Allowance.accept_formation(self, intended: [Mark], given: [Mark]) -> Bool {
  claim result == keeps_rounded_formation(self, intended, given)

  if given.size != intended.size { return false }
  for a in 0..intended.size {
    if not @is_near(intended[a], given[a]) { return false }
    for b in 0..a {
      if not @accept_pair((intended[a], intended[b]), (given[a], given[b])) { return false }
    }
  }

  true
}

fn Allowance.accept_named(self, dancers: [Number], intended: [Mark], given: [Mark]) -> Bool {
  claim result == keeps_named(@rules, dancers, intended, given)

  dancers.size.all_below(d => not @rules.named.has(dancers[d]) or given.get(d) == intended.get(d))
}

pub fn Allowance.accept(self, intended: Show, given: Show) -> Bool {
  claim result == keeps_rounded_show(self, intended, given)

  if given.dancers != intended.dancers or given.formations != intended.formations { return false }
  if given.marks.size != intended.marks.size { return false }
  for f in 0..intended.marks.size {
    if not @accept_formation(intended.marks[f], given.marks[f]) { return false }
    if not @accept_named(intended.dancers, intended.marks[f], given.marks[f]) { return false }
  }

  true
}
