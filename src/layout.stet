// A formation's marks, indexed for the encoder's searches.
import ./show { Dancer, Mark }
import ./vector { Vector }

pub const neighbor_count = 16

pub type Layout {
  pub readonly points: List<Vector>,

  // The dancers who stand nearest to each one, nearest first.
  pub readonly neighbors: List<List<Dancer>>,
}

pub fn Layout.new(marks: [Mark]) -> Layout {
  Layout {
    points: marks.map(mark => vector.of(mark)),
    neighbors: List.filled_by(marks.size, dancer => nearest_to(dancer, marks)),
  }
}

fn nearest_to(dancer: Dancer, marks: [Mark]) -> List<Dancer> {
  var nearest = List<(Int, Dancer)>(), cutoff = Int.max_value()
  for other, mark in marks {
    distance = mark.squared_distance(marks[dancer])
    if distance >= cutoff or other == dancer { continue }
    nearest.insert(nearest.partition_point(entry => entry.0 <= distance), (distance, other))
    nearest.truncate(neighbor_count)
    if nearest.size == neighbor_count { cutoff = nearest[neighbor_count - 1].0 }
  }

  nearest.map(entry => entry.1)
}
