// Turns a pattern that a search found into groups that a draft could accept, with their prices.
import ./copy_fit { Sums }
import ./copy_search { Likeness }
import ./curve_fit { Bend, Pace }
import ./draft { Draft, Goal }
import ./format { Grid }
import ./geometry { Transform }
import ./plan { Group, Original, Shape }
import ./revision
import ./show { Dancer }
import ./vector

// A pattern is only a suggestion, and may overlap others.
// In a shift, which only a revision has, the dancers all move the same way from their sent marks.
pub type Pattern = chain(List<Dancer>) | likeness(Likeness) | shift(List<Dancer>)

// `pattern` is the part of the one that was found which this group describes.
pub data Offer { pattern: Pattern, group: Group, bits: Int }

// Returns about how many more bits the members would take as stragglers.
pub fn Offer.saving(self, goal: Goal) -> Int {
  @group.members.size * goal.bits_per_straggler - @bits
}

pub const min_members = 3

// Returns what can be made of a pattern from the dancers who are ready.
pub fn make(pattern: Pattern, goal: Goal, current: Draft) -> List<Offer> {
  match pattern {
    :chain(chain) => from_chain(chain, goal, current)
    :likeness(likeness) => from_likeness(likeness, goal, current)
    :shift(members) => from_shift(members, goal, current)
  }
}

// A chain that's rejected is cut at the dancers who were at fault, and its pieces are tried.
fn from_chain(chain: [Dancer], goal: Goal, current: Draft) -> List<Offer> {
  var made = List<Offer>(), pieces = cut(chain, dancer => not current.is_ready(dancer))
  while pieces.pop() is some(members) {
    match cheapest_curve(members, goal, current) {
      :accepted(group, bits) => made.push(Offer { pattern: :chain(members), group, bits })
      :rejected([]) => {}
      :rejected(misfits) => {
        at_fault = Set.of(misfits)
        pieces.append(cut(members, dancer => at_fault.has(dancer)))
      }
    }
  }

  made
}

fn cut(chain: [Dancer], is_left_out: fn(Dancer) -> Bool) -> List<List<Dancer>> {
  var pieces = List<List<Dancer>>()
  for piece in chain.split_where(is_left_out) {
    if piece.size >= min_members { pieces.push(piece) }
  }

  pieces
}

// A copy that's rejected is tried again without the dancers who were at fault.
fn from_likeness(take likeness: Likeness, goal: Goal, current: Draft) -> List<Offer> {
  likeness.pairs.retain(pair => current.is_ready(pair.member))
  while likeness.pairs.size >= min_members {
    match cheapest_copy(likeness, goal, current) {
      :accepted(group, bits) => return [Offer { pattern: :likeness(likeness), group, bits }]
      :rejected([]) => break
      :rejected(misfits) => {
        at_fault = Set.of(misfits)
        likeness.pairs.retain(pair => not at_fault.has(pair.member))
      }
    }
  }

  []
}

// Even one dancer makes a shift.
fn from_shift(take members: List<Dancer>, goal: Goal, current: Draft) -> List<Offer> {
  members.retain(member => current.is_ready(member))
  loop {
    match cheapest_shift(members, goal, current) {
      :accepted(group, bits) => return [Offer { pattern: :shift(members), group, bits }]
      :rejected([]) => return []
      :rejected(misfits) => {
        at_fault = Set.of(misfits)
        members.retain(member => not at_fault.has(member))
      }
    }
  }
}

// There are no misfits if there wasn't even a shape to try.
type Verdict = accepted(Group, bits: Int) | rejected(misfits: List<Dancer>)

fn Verdict.is_better_than(self, other: Verdict) -> Bool {
  match (self, other) {
    (:accepted(_, bits), :accepted(_, other_bits)) => bits < other_bits
    (:accepted(_, _), :rejected(_)) | (:rejected(_), :rejected([])) => true
    (:rejected(_), :accepted(_, _)) => false
    (:rejected(misfits), :rejected(others)) => 0 < misfits.size < others.size
  }
}

fn cheapest_curve(members: [Dancer], goal: Goal, current: Draft) -> Verdict {
  points = members.map(member => vector.of(goal.intended[member]))
  var best = Verdict.rejected([])
  for pace in Pace.all {
    for bend in Bend.all {
      fit = curve_fit.fit(points, bend, pace, goal.slack()) else continue
      verdict = coarsest(members, goal, current, grid => fit.rounded(grid))
      if verdict.is_better_than(best) { best = verdict }
    }
  }

  best
}

fn cheapest_copy(likeness: Likeness, goal: Goal, current: Draft) -> Verdict {
  Likeness { back, is_mirrored, pairs } = likeness
  var sums = Sums(is_mirrored)
  for pair in pairs {
    from = current.expected_mark(goal, pair.source, back)
    sums.add(vector.of(from), vector.of(goal.intended[pair.member]))
  }

  fit = sums.fit()
  (members, sources) = (likeness.members(), likeness.sources())
  coarsest(members, goal, current, grid => :copied(Original {
    back,
    sources,
    transform: try fit.rounded(grid),
  }))
}

fn cheapest_shift(members: [Dancer], goal: Goal, current: Draft) -> Verdict {
  offsets = members.map(member => {
    vector.of(goal.intended[member])
      .minus(vector.of(current.expected_mark(goal, member, revision.back_to_sent)))
  })

  shift = copy_fit.safest_shift(offsets, goal.slack()) else return :rejected([])
  coarsest(members, goal, current, grid => :copied(Original {
    back: revision.back_to_sent,
    sources: members,
    transform: Transform { ..geometry.unchanged, shift: try shift.on_grid(grid) },
  }))
}

// Rounds a shape to finer and finer grids, until it keeps the rules.
fn coarsest(members: [Dancer], goal: Goal, current: Draft, rounded: fn(Grid) -> Shape?) -> Verdict {
  var nearest = Verdict.rejected([])
  for grid in format.grids {
    group = Group { members, shape: rounded(grid) else continue }
    misfits = current.misfits(goal, group)
    if misfits.is_empty() { return :accepted(group, current.price(goal, group)) }
    verdict = Verdict.rejected(misfits)
    if verdict.is_better_than(nearest) { nearest = verdict }
  }

  nearest
}
