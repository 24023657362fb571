// A show's marks, and the rules that a user asks for. Lengths are whole millimetres throughout the
// program.

must not panic

// A few characters can describe a huge show, so the format bounds what a code may expand into.
pub const max_dancers = 5_000
pub const max_formations = 1_000
pub const max_number = 999_999_999
pub const max_coordinate = 1_000_000

// The number that the choreographer gave to a dancer or a formation.
pub type Number = Int where 0 <= it <= max_number

// A dancer's position in `Show.dancers`.
pub type Dancer = Int where 0 <= it < max_dancers

pub type Coordinate = Int where -max_coordinate <= it <= max_coordinate
pub type Distance = Int where 0 <= it <= max_coordinate

pub data Mark { x: Coordinate, y: Coordinate }

// Both lists of numbers ascend. `marks[f][d]` is where `dancers[d]` stands in `formations[f]`.
pub data Show { dancers: List<Number>, formations: List<Number>, marks: List<List<Mark>> }

// A show that a code can hold.
pub spec fn is_valid(routine: Show) -> Bool {
  is_rectangular(routine)
    and 1 <= routine.dancers.size <= max_dancers
    and 1 <= routine.formations.size <= max_formations
    and ascends(routine.dancers)
    and ascends(routine.formations)
}

// Every dancer has one mark in every formation.
pub spec fn is_rectangular(routine: Show) -> Bool {
  routine.marks.size == routine.formations.size
    and every marks in routine.marks { marks.size == routine.dancers.size }
}

pub spec fn ascends(numbers: [Number]) -> Bool {
  every later in 0..numbers.size {
    every earlier in 0..later { numbers[earlier] < numbers[later] }
  }
}

pub fn in_order(numbers: [Number]) -> List<Number> {
  claim ascends(result) and result.size == Set.of(numbers).size
  claim every number in numbers { result.has(number) }
  claim every number in result { numbers.has(number) }

  Set.of(numbers).keys().sorted()
}

// The numbers have to ascend.
pub fn position_of(numbers: [Number], wanted: Number) -> Size? {
  claim if result is some(at) {
    at < numbers.size and numbers[at] == wanted
  } else {
    not (ascends(numbers) and numbers.has(wanted))
  }

  at = numbers.partition_point(number => number < wanted)
  if numbers.get(at) == wanted { at } else { none }
}

// Returns those of the others that aren't among the ascending numbers.
pub fn missing_from(numbers: [Number], others: [Number]) -> List<Number> {
  claim if ascends(numbers) {
    every number: Number {
      result.has(number) == (others.has(number) and not numbers.has(number))
    }
  }

  others.filter(other => position_of(numbers, other) is none)
}

// The mark under these numbers, if the show has one.
pub spec fn mark_in(routine: Show, formation: Number, dancer: Number) -> Mark? {
  opaque

  f = try routine.formations.find_where(number => number == formation)
  d = try routine.dancers.find_where(number => number == dancer)
  (try routine.marks.get(f)).get(d)
}

pub fn Show.mark_of(self, formation: Number, dancer: Number) -> Mark? {
  proved require is_valid(self)
  claim never panics
  claim result == mark_in(self, formation, dancer)
  claim (result is not none) == (@formations.has(formation) and @dancers.has(dancer))

  @marks[try position_of(@formations, formation)][try position_of(@dancers, dancer)]
}

pub fn Show.marks_for(self, formation: Number, dancers: [Number]) -> List<Mark?> {
  proved require is_valid(self)
  claim never panics
  claim result == dancers.map(dancer => mark_in(self, formation, dancer))

  dancers.map(dancer => @mark_of(formation, dancer))
}

pub proof fn a_mark_is_under_its_numbers(routine: Show, f: Int, d: Int) {
  require is_valid(routine), 0 <= f < routine.formations.size, 0 <= d < routine.dancers.size
  claim mark_in(routine, routine.formations[f], routine.dancers[d]) == routine.marks[f][d]
}

pub proof fn marks_need_both_numbers(routine: Show, formation: Number, dancer: Number) {
  claim if mark_in(routine, formation, dancer) is not none {
    routine.formations.has(formation) and routine.dancers.has(dancer)
  }
}

// What the user asked for.
pub data Rules {
  tolerance: Distance,
  spacing: Distance,

  // These dancers have no tolerance at all.
  named: Set<Number> = Set(),
}

pub fn Rules.without_names(self) -> Rules { Rules { ..self, named: Set() } }

pub fn everyone(count: Size) -> List<Dancer> {
  require count <= max_dancers

  List.filled_by(count, dancer => dancer)
}

// Returns none if the point is off the floor.
pub fn Mark.at(x: Int, y: Int) -> Mark? {
  Mark { x: try Coordinate.of(x), y: try Coordinate.of(y) }
}

pub fn Mark.squared_distance(self, other: Mark) -> Int {
  (across, along) = (@x - other.x, @y - other.y)
  across * across + along * along
}

pub spec fn squared_gap(a: Mark, b: Mark) -> Int {
  (a.x - b.x) * (a.x - b.x) + (a.y - b.y) * (a.y - b.y)
}

// Whether √before <= √after + loss. Squaring that twice leaves no roots, so it's exact.
pub spec fn shrinks_at_most(before: Int, after: Int, loss: Int) -> Bool {
  excess = before - after - loss * loss
  excess <= 0 or excess * excess <= 4 * loss * loss * after
}
