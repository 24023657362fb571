// One formation, as the encoder places its dancers a group at a time.
//
// Those still waiting are taken to stand on their free marks, and every group has to keep its
// spacing from them too. So a dancer can always have that mark, and a draft can always be finished.
import ./format { Grid }
import ./plan { Group }
import ./precise
import ./reservation { Reservation }
import ./rounded { Allowance }
import ./show { Dancer, Distance, Mark, Number, Rules }

// What a formation should look like.
pub type Goal {
  pub readonly intended: [Mark],

  // For each dancer, whether only the intended mark itself will do. The search asks this too often
  // to look up a number in the rules.
  pub readonly is_named: List<Bool>,

  // What the others are allowed. This names nobody.
  allowance: Allowance,

  // These are the marks as they'll be decoded, so that errors can't build up from copy to copy.
  pub readonly earlier: [List<Mark>],

  // About what it takes to pick one point of the floor that the formation covers.
  pub readonly bits_per_straggler: Int,

  // The marks of those whom no group has to place.
  kept: List<Mark?>,

  // A mark for each dancer, which together keep every rule.
  free_marks: List<Mark>,

  // For each dancer, those who could end up too close if both were moved.
  at_risk: List<Frozen<List<Dancer>>>,
  judge: Judge,
}

// Which check the marks will have to pass: the one in rounded.stet, or the one in precise.stet.
type Judge = rounded | precise(Reservation)

// A code places everyone, and is judged from the intended marks.
pub fn Goal.for_code(
  allowance: Allowance,
  dancers: [Number],
  intended: [Mark],
  earlier: [List<Mark>],
) -> Goal {
  Goal {
    intended,
    is_named: dancers.map(number => allowance.rules.named.has(number)),
    allowance: allowance.without_names(),
    earlier,
    bits_per_straggler: straggler_bits(allowance, intended),
    kept: List.filled(intended.size, none),
    free_marks: intended,
    at_risk: find_at_risk(allowance, intended, margin: 0),
    judge: :rounded,
  }
}

// A revision places only those who have to move. It's judged from the marks before they were
// rounded, so a pair that's up to 2 mm further apart is at risk too.
pub fn Goal.for_revision(
  allowance: Allowance,
  dancers: [Number],
  intended: [Mark],
  earlier: [List<Mark>],
  take reserved: Reservation,
) -> Goal {
  Goal {
    intended,
    is_named: dancers.map(number => allowance.rules.named.has(number)),
    allowance: allowance.without_names(),
    earlier,
    bits_per_straggler: straggler_bits(allowance, intended),
    kept: reserved.kept,
    free_marks: reserved.marks,
    at_risk: find_at_risk(allowance, intended, margin: 2),
    judge: :precise(reserved),
  }
}

fn find_at_risk(
  allowance: Allowance,
  intended: [Mark],
  margin: Distance,
) -> List<Frozen<List<Dancer>>> {
  reach = allowance.rules.spacing + 2 * allowance.rules.tolerance + margin
  cast = show.everyone(intended.size)
  cast.map(dancer => Frozen.of(cast.filter(other => {
    intended[dancer].squared_distance(intended[other]) < reach * reach
      and other != dancer
      and allowance.constrains(intended[dancer], intended[other])
  })))
}

fn straggler_bits(allowance: Allowance, intended: [Mark]) -> Int {
  grid = straggler_grid(allowance)
  points =
    (extent(intended, mark => mark.x) / grid + 1) * (extent(intended, mark => mark.y) / grid + 1)
  points.bit_width()
}

fn extent(marks: [Mark], coordinate: fn(Mark) -> Int) -> Int {
  values = marks.map(coordinate).sorted()
  values[values.size - 1] - values[0]
}

// How far a search lets a mark be from a pattern. The marks are themselves rounded to millimetres.
pub fn slack(rules: Rules) -> F64 { F64(rules.tolerance + 1) }

pub fn Goal.slack(self) -> F64 { slack(@allowance.rules) }

pub fn Goal.context(self) -> format.Context {
  format.Context { cast_size: @intended.size, formations_before: @earlier.size }
}

pub fn Goal.without_names(self) -> Goal {
  Goal { ..self, is_named: List.filled(@intended.size, false) }
}

fn Goal.is_near(self, dancer: Dancer, mark: Mark) -> Bool {
  if @is_named[dancer] { return mark == @intended[dancer] }
  match @judge {
    :rounded => @allowance.is_near(@intended[dancer], mark)
    :precise(reserved) => precise.is_near(@allowance.rules, reserved.meant[dancer], mark)
  }
}

fn Goal.allows(self, dancer: Dancer, mark: Mark, placed: [Mark?]) -> Bool {
  if not @is_near(dancer, mark) { return false }
  match @judge {
    :rounded => @at_risk[dancer].all(other => {
      theirs = placed[other] else @intended[other]
      @allowance.accept_pair((@intended[dancer], @intended[other]), (mark, theirs))
    })
    :precise(reserved) =>
      reserved.suits_others(@allowance.rules, dancer, mark, @at_risk[dancer], placed)
  }
}

pub type Draft {
  pub readonly groups: List<Group>,
  pub readonly bits: Int,
  pub readonly placed: List<Mark?>,
  waiting: List<Dancer>,

  // Each placed dancer's share of the bits that its group took.
  pub readonly shares: List<F64>,

  // A waiting dancer may be held back until those whom it could copy have been placed.
  is_held: List<Bool>,
}

pub fn Draft.new(goal: Goal) -> Draft {
  size = goal.intended.size
  Draft {
    groups: [],
    bits: 0,
    waiting: show.everyone(size).filter(dancer => goal.kept[dancer] is none),
    placed: goal.kept,
    shares: List.filled(size, 0.0),
    is_held: List.filled(size, false),
  }
}

pub fn Draft.marks(self) -> List<Mark> {
  @placed.map(mark => mark else panic("a finished draft places everyone"))
}

pub fn Draft.is_ready(self, dancer: Dancer) -> Bool {
  @placed[dancer] is none and not @is_held[dancer]
}

pub fn Draft.ready(self) -> List<Dancer> { @waiting.filter(dancer => @is_ready(dancer)) }

pub fn Draft.hold(edit self, dancers: [Dancer]) {
  for dancer in dancers { @is_held[dancer] = true }
}

pub fn Draft.release(edit self, dancers: [Dancer]) {
  for dancer in dancers { @is_held[dancer] = false }
}

// Returns where a dancer stood `back` formations ago, or for 0, stands or is meant to stand.
pub fn Draft.expected_mark(self, goal: Goal, dancer: Dancer, back: Size) -> Mark {
  if back > 0 { return goal.earlier[goal.earlier.size - back][dancer] }
  @placed[dancer] else goal.intended[dancer]
}

// Returns the members whom the group would put out of tolerance, or if there are none, those whom
// it would bring too close to someone.
pub fn Draft.misfits(self, goal: Goal, group: Group) -> List<Dancer> {
  marks = group.marks(goal.earlier, @placed)
  astray = members_failing(group, marks, (member, mark) => goal.is_near(member, mark))
  if not astray.is_empty() { return astray }

  var after = copy @placed
  for at, member in group.members { after[member] = marks[at] }
  members_failing(group, marks, (member, mark) => goal.allows(member, mark, after))
}

fn members_failing(group: Group, marks: [Mark?], passes: fn(Dancer, Mark) -> Bool) -> List<Dancer> {
  var failing = List<Dancer>()
  for at, member in group.members {
    if not (marks[at] is some(mark) and passes(member, mark)) { failing.push(member) }
  }

  failing
}

pub fn Draft.price(self, goal: Goal, group: Group) -> Int {
  format.price(group, @waiting, goal.context())
}

pub fn Draft.add(edit self, goal: Goal, take group: Group) {
  require group.members.all(member => @is_ready(member)), @misfits(goal, group).is_empty()

  for at, mark in group.marks(goal.earlier, @placed) { @placed[group.members[at]] = mark }
  price = @price(goal, group)
  @bits += price
  for member in group.members { @shares[member] = F64(price) / F64(group.members.size) }
  format.remove_members(edit @waiting, group.members)
  @groups.push(group)
}

// Estimates the draft's size if those who are ready became stragglers.
pub fn Draft.bits_with_stragglers(self, goal: Goal) -> Int {
  members = @ready()
  if members.is_empty() { return @bits }
  grid = straggler_grid(goal.allowance)
  marks = members.map(dancer => nearest_grid_point(goal.intended[dancer], grid))
  @bits + @price(goal, Group { members, shape: :stragglers(marks) })
}

fn nearest_grid_point(mark: Mark, grid: Grid) -> Mark {
  Mark { x: (mark.x + grid / 2).round_down(grid), y: (mark.y + grid / 2).round_down(grid) }
}

// Lists those who are ready individually, each on the coarsest grid that has a point for them.
pub fn Draft.add_stragglers(edit self, goal: Goal) {
  for grid in format.grids {
    if grid > straggler_grid(goal.allowance) { continue }
    var members = List<Dancer>(), marks = List<Mark>(), after = copy @placed
    for dancer in @ready() {
      choices = grid_points_around(goal.free_marks[dancer], grid)
      mark = choices.first_where(choice => goal.allows(dancer, choice, after)) else continue
      after[dancer] = mark
      members.push(dancer)
      marks.push(mark)
    }

    if not members.is_empty() { @add(goal, Group { members, shape: :stragglers(marks) }) }
  }
}

// Returns the coarsest grid that has a point within tolerance of any mark.
fn straggler_grid(allowance: Allowance) -> Grid {
  format.grids.first_where(grid => grid * grid <= 2 * allowance.leeway() * allowance.leeway())
    else 1
}

// Returns the corners of the grid's square that holds the mark, nearest first.
fn grid_points_around(mark: Mark, grid: Grid) -> List<Mark> {
  var corners = List<Mark>()
  for x in [mark.x.round_down(grid), mark.x.round_up(grid)] {
    for y in [mark.y.round_down(grid), mark.y.round_up(grid)] {
      corners.push(Mark.at(x, y) else panic("the floor's edges are on every grid"))
    }
  }

  corners.sort_by(corner => corner.squared_distance(mark))
  corners
}
