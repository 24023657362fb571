// A show's marks, and what it takes for one show to stand in for another. Lengths are whole
// millimetres throughout the program.

must not panic

// A few characters can describe a huge show, so the format bounds what a code may expand into.
pub const max_dancers = 5_000
pub const max_formations = 1_000
pub const max_number = 999_999_999
pub const max_coordinate = 1_000_000

// The number that the choreographer gave to a dancer or a formation.
pub type Number = Int where 0 <= it <= max_number

// A dancer's position in `Show.dancers`.
pub type Dancer = Int where 0 <= it < max_dancers

pub type Coordinate = Int where -max_coordinate <= it <= max_coordinate
pub type Distance = Int where 0 <= it <= max_coordinate

pub data Mark { x: Coordinate, y: Coordinate }

// Both lists of numbers ascend. `marks[f][d]` is where `dancers[d]` stands in `formations[f]`.
pub data Show { dancers: List<Number>, formations: List<Number>, marks: List<List<Mark>> }

// A show that a code can hold.
pub spec fn is_valid(routine: Show) -> Bool {
  is_rectangular(routine)
    and 1 <= routine.dancers.size <= max_dancers
    and 1 <= routine.formations.size <= max_formations
    and ascends(routine.dancers)
    and ascends(routine.formations)
}

// Every dancer has one mark in every formation.
pub spec fn is_rectangular(routine: Show) -> Bool {
  routine.marks.size == routine.formations.size
    and every marks in routine.marks { marks.size == routine.dancers.size }
}

pub spec fn ascends(numbers: [Number]) -> Bool {
  every later in 0..numbers.size {
    every earlier in 0..later { numbers[earlier] < numbers[later] }
  }
}

pub fn in_order(numbers: [Number]) -> List<Number> {
  claim ascends(result) and result.size == Set.of(numbers).size
  claim every number in numbers { result.has(number) }
  claim every number in result { numbers.has(number) }

  Set.of(numbers).keys().sorted()
}

// The numbers have to ascend.
pub fn position_of(numbers: [Number], wanted: Number) -> Size? {
  claim if result is some(at) {
    at < numbers.size and numbers[at] == wanted
  } else {
    not (ascends(numbers) and numbers.has(wanted))
  }

  at = numbers.partition_point(number => number < wanted)
  if numbers.get(at) == wanted { at } else { none }
}

// Returns those of the others that aren't among the ascending numbers.
pub fn missing_from(numbers: [Number], others: [Number]) -> List<Number> {
  claim if ascends(numbers) {
    every number: Number {
      result.has(number) == (others.has(number) and not numbers.has(number))
    }
  }

  others.filter(other => position_of(numbers, other) is none)
}

// The mark under these numbers, if the show has one.
pub spec fn mark_in(routine: Show, formation: Number, dancer: Number) -> Mark? {
  opaque

  f = try routine.formations.find_where(number => number == formation)
  d = try routine.dancers.find_where(number => number == dancer)
  (try routine.marks.get(f)).get(d)
}

pub fn Show.mark_of(self, formation: Number, dancer: Number) -> Mark? {
  proved require is_valid(self)
  claim never panics
  claim result == mark_in(self, formation, dancer)
  claim (result is not none) == (@formations.has(formation) and @dancers.has(dancer))

  @marks[try position_of(@formations, formation)][try position_of(@dancers, dancer)]
}

pub fn Show.marks_for(self, formation: Number, dancers: [Number]) -> List<Mark?> {
  proved require is_valid(self)
  claim never panics
  claim result == dancers.map(dancer => mark_in(self, formation, dancer))

  dancers.map(dancer => @mark_of(formation, dancer))
}

pub proof fn a_mark_is_under_its_numbers(routine: Show, f: Int, d: Int) {
  require is_valid(routine), 0 <= f < routine.formations.size, 0 <= d < routine.dancers.size
  claim mark_in(routine, routine.formations[f], routine.dancers[d]) == routine.marks[f][d]
}

pub proof fn marks_need_both_numbers(routine: Show, formation: Number, dancer: Number) {
  claim if mark_in(routine, formation, dancer) is not none {
    routine.formations.has(formation) and routine.dancers.has(dancer)
  }
}

// If the sheet was finer than a millimetre, the intended marks are rounded ones, and each may be up
// to 0.71 mm from where the choreographer put it.
pub data Rules {
  tolerance: Distance,
  spacing: Distance,
  is_rounded: Bool = false,

  // These dancers have no tolerance at all.
  named: Set<Number> = Set(),
}

pub fn Rules.without_names(self) -> Rules { Rules { ..self, named: Set() } }

// How far a dancer may be from their intended mark.
pub fn Rules.leeway(self) -> Distance {
  if @is_rounded { max(@tolerance - 1, 0) } else { @tolerance }
}

// A pair whose intended marks are this far apart may have had its spacing in the sheet.
pub fn Rules.protected_gap(self) -> Distance {
  if @is_rounded { max(@spacing - 2, 0) } else { @spacing }
}

// How much closer than its intended marks a pair may be brought, if it hasn't got its spacing.
pub fn Rules.squeeze(self) -> Distance {
  if @is_rounded { 8 } else { 10 }
}

pub fn everyone(count: Size) -> List<Dancer> {
  require count <= max_dancers

  List.filled_by(count, dancer => dancer)
}

// Returns none if the point is off the floor.
pub fn Mark.at(x: Int, y: Int) -> Mark? {
  Mark { x: try Coordinate.of(x), y: try Coordinate.of(y) }
}

pub fn Mark.squared_distance(self, other: Mark) -> Int {
  (across, along) = (@x - other.x, @y - other.y)
  across * across + along * along
}

pub fn Rules.is_near(self, intended: Mark, given: Mark) -> Bool {
  claim result == (squared_gap(intended, given) <= @leeway() * @leeway())

  intended.squared_distance(given) <= @leeway() * @leeway()
}

fn Rules.protects(self, a: Mark, b: Mark) -> Bool {
  a.squared_distance(b) >= @protected_gap() * @protected_gap()
}

// Any other pair is meant to be so close that it may even share a mark.
pub fn Rules.constrains(self, a: Mark, b: Mark) -> Bool {
  claim result or every given: (Mark, Mark) { keeps_pair(self, (a, b), given) }

  @protects(a, b) or a.squared_distance(b) > @squeeze() * @squeeze()
}

fn Rules.are_apart(self, a: Mark, b: Mark) -> Bool {
  claim result == (squared_gap(a, b) >= @spacing * @spacing)

  a.squared_distance(b) >= @spacing * @spacing
}

// Whether two dancers who are meant to stand on the first marks may be given the second.
pub fn Rules.accept_pair(self, intended: (Mark, Mark), given: (Mark, Mark)) -> Bool {
  claim result == keeps_pair(self, intended, given)

  if @are_apart(given.0, given.1) { return true }
  if @protects(intended.0, intended.1) { return given == intended }
  after = given.0.squared_distance(given.1)
  excess = intended.0.squared_distance(intended.1) - after - @squeeze() * @squeeze()
  excess <= 0 or i128(excess) * excess <= 4 * @squeeze() * @squeeze() * after
}

pub spec fn squared_gap(a: Mark, b: Mark) -> Int {
  (a.x - b.x) * (a.x - b.x) + (a.y - b.y) * (a.y - b.y)
}

// Whether √before <= √after + loss. Squaring that twice leaves no roots, so it's exact.
pub spec fn shrinks_at_most(before: Int, after: Int, loss: Int) -> Bool {
  excess = before - after - loss * loss
  excess <= 0 or excess * excess <= 4 * loss * loss * after
}

// A pair that had its spacing still has it, unless neither of them was moved. Any other pair is at
// most a little closer than it was.
pub spec fn keeps_pair(rules: Rules, intended: (Mark, Mark), given: (Mark, Mark)) -> Bool {
  (before, after) = (squared_gap(intended.0, intended.1), squared_gap(given.0, given.1))
  if before >= rules.protected_gap() * rules.protected_gap() {
    after >= rules.spacing * rules.spacing or given == intended
  } else {
    shrinks_at_most(before, after, rules.squeeze())
  }
}

// Everyone has one mark, within tolerance, and is far enough from everyone else.
pub spec fn keeps_formation(rules: Rules, intended: [Mark], given: [Mark]) -> Bool {
  given.size == intended.size and every a in 0..intended.size {
    squared_gap(intended[a], given[a]) <= rules.leeway() * rules.leeway() and every b in 0..a {
      keeps_pair(rules, (intended[a], intended[b]), (given[a], given[b]))
    }
  }
}

// Those who are named have their very marks.
pub spec fn keeps_named(rules: Rules, dancers: [Number], intended: [Mark], given: [Mark]) -> Bool {
  every d in 0..dancers.size {
    if rules.named.has(dancers[d]) { given.get(d) == intended.get(d) }
  }
}

pub spec fn keeps_show(rules: Rules, intended: Show, given: Show) -> Bool {
  given.dancers == intended.dancers
    and given.formations == intended.formations
    and given.marks.size == intended.marks.size
    and every f in 0..intended.marks.size {
      keeps_formation(rules, intended.marks[f], given.marks[f])
        and keeps_named(rules, intended.dancers, intended.marks[f], given.marks[f])
    }
}

pub proof fn a_show_keeps_itself(rules: Rules, routine: Show) {
  claim keeps_show(rules, routine, routine)
}

fn Rules.accept_formation(self, intended: [Mark], given: [Mark]) -> Bool {
  claim result == keeps_formation(self, intended, given)

  if given.size != intended.size { return false }
  for a in 0..intended.size {
    if not @is_near(intended[a], given[a]) { return false }
    for b in 0..a {
      if not @accept_pair((intended[a], intended[b]), (given[a], given[b])) { return false }
    }
  }

  true
}

fn Rules.accept_named(self, dancers: [Number], intended: [Mark], given: [Mark]) -> Bool {
  claim result == keeps_named(self, dancers, intended, given)

  dancers.size.all_below(d => not @named.has(dancers[d]) or given.get(d) == intended.get(d))
}

pub fn Rules.accept(self, intended: Show, given: Show) -> Bool {
  claim result == keeps_show(self, intended, given)

  if given.dancers != intended.dancers or given.formations != intended.formations { return false }
  if given.marks.size != intended.marks.size { return false }
  for f in 0..intended.marks.size {
    if not @accept_formation(intended.marks[f], given.marks[f]) { return false }
    if not @accept_named(intended.dancers, intended.marks[f], given.marks[f]) { return false }
  }

  true
}
