// One formation, as the encoder places its dancers a group at a time.
//
// Those still waiting are taken to stand on their intended marks, and every group has to keep its
// spacing from them too. So a dancer's exact mark is always free, and a draft can always be
// finished.
import ./format { Grid }
import ./plan { Group }
import ./show { Dancer, Mark, Rules }

// What a formation should look like.
pub type Goal {
  pub readonly rules: Rules,
  pub readonly intended: [Mark],

  // For each dancer, those who have their spacing but could lose it if both were moved.
  at_risk: List<List<Dancer>>,
}

pub fn Goal.new(rules: Rules, intended: [Mark]) -> Goal {
  reach = rules.spacing + 2 * rules.tolerance
  cast = show.everyone(intended.size)
  at_risk = intended.map(mark => cast.filter(other => {
    mark.squared_distance(intended[other]) < reach * reach
      and rules.are_apart(mark, intended[other])
  }))

  Goal { rules, intended, at_risk }
}

fn Goal.allows(self, dancer: Dancer, mark: Mark, standing: [Mark]) -> Bool {
  @rules.is_near(@intended[dancer], mark)
    and @at_risk[dancer].all(other => @rules.are_apart(mark, standing[other]))
}

pub type Draft {
  pub readonly groups: List<Group>,
  pub readonly bits: Int,
  pub readonly waiting: List<Dancer>,
  standing: List<Mark>,
}

pub fn Draft.new(goal: Goal) -> Draft {
  Draft { groups: [], bits: 0, waiting: show.everyone(goal.intended.size), standing: goal.intended }
}

fn Draft.add(edit self, take group: Group) {
  for at, mark in group.marks() {
    @standing[group.members[at]] = mark else panic("the group was checked")
  }

  @bits += format.price(group, @waiting)
  format.remove_members(edit @waiting, group.members)
  @groups.push(group)
}

// Lists these dancers individually, each on the coarsest grid that has a point for them.
pub fn Draft.add_stragglers(edit self, goal: Goal, take dancers: List<Dancer>) {
  for grid in format.grids {
    if grid > straggler_grid(goal.rules) { continue }
    var members = List<Dancer>(), marks = List<Mark>()
    for dancer in dancers {
      choices = grid_points_around(goal.intended[dancer], grid)
      mark = choices.first_where(choice => goal.allows(dancer, choice, @standing)) else continue
      @standing[dancer] = mark
      members.push(dancer)
      marks.push(mark)
    }

    if members.is_empty() { continue }
    format.remove_members(edit dancers, members)
    @add(Group { members, shape: :stragglers(marks) })
  }
}

// Returns the coarsest grid that has a point within tolerance of any mark.
fn straggler_grid(rules: Rules) -> Grid {
  format.grids.first_where(grid => grid * grid <= 2 * rules.tolerance * rules.tolerance) else 1
}

// Returns the corners of the grid's square that holds the mark, nearest first.
fn grid_points_around(mark: Mark, grid: Grid) -> List<Mark> {
  var corners = List<Mark>()
  for x in [mark.x.round_down(grid), mark.x.round_up(grid)] {
    for y in [mark.y.round_down(grid), mark.y.round_up(grid)] {
      corners.push(Mark.at(x, y) else panic("the floor's edges are on every grid"))
    }
  }

  corners.sort_by(corner => corner.squared_distance(mark))
  corners
}
