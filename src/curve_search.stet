// Finds chains of dancers that stand along a line or a circle. Each grows outward from a pair.
import ./curve_fit { Bend, Pace }
import ./layout { Layout }
import ./show { Dancer }
import ./vector { Vector }

// Following the dancers' numbers finds chains that are cheap to name, even through a crowd.
// Following their neighbors finds the rest. A shorter chain than `shortest` wouldn't pay its way.
table Pass        | by_number: Bool | pace: Pace | shortest: Int {
  numbered_even   | true            | :even      | 3
  numbered_uneven | true            | :uneven    | 5
  nearby_even     | false           | :even      | 5
  nearby_uneven   | false           | :uneven    | 8
}

// In a lattice, lines run every way through everyone. This keeps the search to the first few.
const max_chains_per_dancer = 4

// A chain may turn a little more sharply than a ring of six does.
const min_turn_cosine = 0.45

pub fn find_chains(floor: Layout, slack: F64) -> List<List<Dancer>> {
  var found = Set<List<Dancer>>()
  for pass in Pass.all {
    var chains_of = List.filled(floor.points.size, List<Int>())
    for id, (a, b) in floor.seed_pairs {
      if max(chains_of[a].size, chains_of[b].size) >= max_chains_per_dancer { continue }
      if chains_of[a].any(chain => chains_of[b].has(chain)) { continue }

      var chain: List<Dancer> = [a, b]
      for _ in 0..2 {
        extend(edit chain, floor, pass, slack, next => chains_of[next].size < max_chains_per_dancer)
        chain.reverse()
      }

      if chain.size < pass.shortest { continue }
      for dancer in chain { chains_of[dancer].push(id) }
      if chain[0] > chain[chain.size - 1] { chain.reverse() }
      found.add(chain)
    }
  }

  found.keys()
}

// Adds dancers to the chain's end for as long as all of it fits one curve.
fn extend(
  edit chain: List<Dancer>,
  floor: Layout,
  pass: Pass,
  slack: F64,
  is_free: fn(Dancer) -> Bool,
) {
  var points = chain.map(dancer => floor.points[dancer])
  loop {
    var choices = successors(chain, floor, pass)
    choices.retain(next => {
      carries_on(points, floor.points[next], pass.pace, slack)
        and is_free(next)
        and not chain.has(next)
    })

    chain.push(add_first_that_fits(edit points, choices, floor, pass.pace, slack) else return)
  }
}

fn successors(chain: [Dancer], floor: Layout, pass: Pass) -> List<Dancer> {
  last = chain[chain.size - 1]
  if not pass.by_number { return floor.neighbors[last] }
  next = 2 * last - chain[chain.size - 2]
  if 0 <= next < floor.points.size { [next] } else { [] }
}

// A quick test of one step, which spares most choices a full fit.
fn carries_on(points: [Vector], next: Vector, pace: Pace, slack: F64) -> Bool {
  last = points[points.size - 1]
  (before, after) = (last.minus(points[points.size - 2]), next.minus(last))
  before.dot(after) > min_turn_cosine * before.length() * after.length()
    and (pace is :uneven or (after.length() - before.length()).abs() <= 4.0 * slack)
}

// Prefers a choice that keeps the chain straight.
fn add_first_that_fits(
  edit points: List<Vector>,
  choices: [Dancer],
  floor: Layout,
  pace: Pace,
  slack: F64,
) -> Dancer? {
  for bend in Bend.all {
    for choice in choices {
      points.push(floor.points[choice])
      if curve_fit.fit(points, bend, pace, slack) is not none { return choice }
      points.pop()
    }
  }

  none
}
