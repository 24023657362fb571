// A formation's marks, indexed for the encoder's searches.
import ./show { Dancer, Mark }
import ./vector { Vector }

const neighbor_count = 16
const seed_neighbors = 6
const companion_numbers = 4
pub const surrounding_count = 4
const sample_size = 24

pub type Layout {
  pub readonly points: List<Vector>,

  // The dancers who stand nearest to each one, nearest first.
  pub readonly neighbors: List<List<Dancer>>,

  // Those who are likeliest to share a group with each dancer: its neighbors by place or number.
  pub readonly companions: List<List<Dancer>>,

  // Dancers from all through the cast.
  pub readonly sample: List<Dancer>,

  // Pairs from which a group may be grown, with the likeliest first.
  pub readonly seed_pairs: List<(Dancer, Dancer)>,

  left_to_right: List<Dancer>,

  // Each dancer's distances to its nearest few, which no move, turn or mirror changes.
  surroundings: List<List<F64>>,
}

pub fn Layout.new(marks: [Mark]) -> Layout {
  neighbors = List.filled_by(marks.size, dancer => nearest_to(dancer, marks))
  sampled = min(marks.size, sample_size)
  Layout {
    points: marks.map(mark => vector.of(mark)),
    companions: List.filled_by(marks.size, dancer => companions_of(dancer, neighbors)),
    sample: List.filled_by(sampled, at => at * marks.size / sampled),
    seed_pairs: likely_pairs(neighbors),
    left_to_right: show.everyone(marks.size).sorted_by(dancer => marks[dancer].x),
    surroundings: List.filled_by(marks.size, dancer => {
      nearest = neighbors[dancer].first_items(surrounding_count)
      nearest.map(other => F64(marks[dancer].squared_distance(marks[other])).sqrt())
    }),
    neighbors,
  }
}

// Has only the points, which is all that a quick look at an older formation uses.
pub fn Layout.sketch(marks: [Mark]) -> Layout {
  Layout { ..Layout([]), points: marks.map(mark => vector.of(mark)) }
}

pub fn Layout.distance(self, a: Dancer, b: Dancer) -> F64 { @points[a].minus(@points[b]).length() }

// Returns the dancer who's nearest to a point, if anyone is within reach of it.
pub fn Layout.dancer_at(self, point: Vector, reach: F64) -> Dancer? {
  start = @left_to_right.partition_point(dancer => @points[dancer].x < point.x - reach)
  var nearest: Dancer? = none, least = reach * reach
  for dancer in @left_to_right[start..] {
    offset = @points[dancer].minus(point)
    if offset.x > reach { break }
    if offset.dot(offset) < least { (nearest, least) = (dancer, offset.dot(offset)) }
  }

  nearest
}

// Returns the dancers here whose surroundings are like those of a dancer in another layout, with
// the most alike first.
pub fn Layout.lookalikes(self, other: Layout, dancer: Dancer, margin: F64) -> List<Dancer> {
  wanted = other.surroundings[dancer]
  var alike = List<(F64, Dancer)>()
  for candidate, distances in @surroundings {
    var difference = 0.0
    for at, distance in distances { difference = max(difference, (distance - wanted[at]).abs()) }
    if difference <= margin { alike.push((difference, candidate)) }
  }

  alike.sorted_by(entry => entry.0).map(entry => entry.1)
}

fn nearest_to(dancer: Dancer, marks: [Mark]) -> List<Dancer> {
  var nearest = List<(Int, Dancer)>(), cutoff = Int.max_value()
  for other, mark in marks {
    distance = mark.squared_distance(marks[dancer])
    if distance >= cutoff or other == dancer { continue }
    nearest.insert(nearest.partition_point(entry => entry.0 <= distance), (distance, other))
    nearest.truncate(neighbor_count)
    if nearest.size == neighbor_count { cutoff = nearest[neighbor_count - 1].0 }
  }

  nearest.map(entry => entry.1)
}

fn companions_of(dancer: Dancer, neighbors: [List<Dancer>]) -> List<Dancer> {
  var companions = neighbors[dancer]
  for other in max(dancer - companion_numbers, 0)..min(
    dancer + companion_numbers + 1,
    neighbors.size,
  ) {
    if other != dancer { companions.push_unique(other) }
  }

  companions
}

fn likely_pairs(neighbors: [List<Dancer>]) -> List<(Dancer, Dancer)> {
  var pairs = Set<(Dancer, Dancer)>()
  for stride in 1..=2 {
    for dancer in stride..neighbors.size { pairs.add((dancer - stride, dancer)) }
  }

  for rank in 0..seed_neighbors {
    for dancer, nearest in neighbors {
      if nearest.get(rank) is some(other) { pairs.add((min(dancer, other), max(dancer, other))) }
    }
  }

  pairs.keys()
}
