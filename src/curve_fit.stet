// Fits a row or an arc to points in order, by least squares, and rounds it for the format.
import math { tau }
import ./format { Grid }
import ./geometry { Arc, Gap, Radius, Row, Sweep, full_turn }
import ./plan { Shape }
import ./vector { Vector }

pub type Bend = straight | round
pub type Pace = even | uneven

type Track = line(origin: Vector, heading: Vector) | circle(center: Vector, radius: F64)

// `stops` has each point's distance along the track.
pub type Fit { track: Track, pace: Pace, stops: List<F64> }

// Returns none unless every point is within `slack` of its stop, and the stops all go one way.
pub fn fit(points: [Vector], bend: Bend, pace: Pace, slack: F64) -> Fit? {
  require points.size >= 2

  track = match bend {
    :straight => best_line(points)
    :round => best_circle(points)
  }

  // Where no track is best, as for a circle through a straight line, it holds NaN and fails this.
  if not points.all(point => track.offset(point).abs() <= slack) { return none }
  actual = track.stops(points)
  stops = if pace is :even { evened(actual) } else { copy actual }
  way = stops[1] - stops[0]
  for at, point in points {
    miss = Vector { x: stops[at] - actual[at], y: track.offset(point) }
    if miss.dot(miss) > slack * slack { return none }
    if at > 0 and (stops[at] - stops[at - 1]) * way <= 0.0 { return none }
  }

  Fit { track, pace, stops }
}

// Sums over the points' offsets from their mean. `skew` weights each by its squared length.
data Moments { mean: Vector, xx: F64 = 0.0, xy: F64 = 0.0, yy: F64 = 0.0, skew: Vector = Vector {} }

fn moments_of(points: [Vector]) -> Moments {
  var total = Vector {}
  for point in points { total = total.plus(point) }
  var sums = Moments { mean: total.scaled(1.0 / F64(points.size)) }
  for point in points {
    offset = point.minus(sums.mean)
    sums.xx += offset.x * offset.x
    sums.xy += offset.x * offset.y
    sums.yy += offset.y * offset.y
    sums.skew = sums.skew.plus(offset.scaled(offset.dot(offset)))
  }

  sums
}

// The line runs along the points' principal axis.
fn best_line(points: [Vector]) -> Track {
  Moments { mean, xx, xy, yy, .. } = moments_of(points)
  spread = Vector { x: xx - yy, y: 2.0 * xy }.length()
  axis = if xx >= yy {
    Vector { x: xx - yy + spread, y: 2.0 * xy }
  } else {
    Vector { x: 2.0 * xy, y: yy - xx + spread }
  }

  :line(mean, axis.scaled(1.0 / axis.length()))
}

// This is Kåsa's algebraic fit.
fn best_circle(points: [Vector]) -> Track {
  Moments { mean, xx, xy, yy, skew } = moments_of(points)
  toward = Vector { x: skew.x * yy - skew.y * xy, y: skew.y * xx - skew.x * xy }
  offset = toward.scaled(0.5 / (xx * yy - xy * xy))
  :circle(mean.plus(offset), (offset.dot(offset) + (xx + yy) / F64(points.size)).sqrt())
}

fn Track.offset(self, point: Vector) -> F64 {
  match self {
    :line(origin, heading) => heading.cross(point.minus(origin))
    :circle(center, radius) => point.minus(center).length() - radius
  }
}

fn Track.stops(self, points: [Vector]) -> List<F64> {
  match self {
    :line(origin, heading) => points.map(point => heading.dot(point.minus(origin)))
    :circle(center, radius) => {
      var stops = List<F64>(), angle = 0.0, previous = Vector { x: 1.0 }
      for point in points {
        spoke = point.minus(center)
        angle += previous.cross(spoke).atan2(previous.dot(spoke))
        stops.push(angle * radius)
        previous = spoke
      }

      stops
    }
  }
}

// Returns the evenly spaced stops that are closest to these.
fn evened(stops: [F64]) -> List<F64> {
  count = F64(stops.size)
  (mean, middle) = (stops.sum() / count, (count - 1.0) / 2.0)
  var moment = 0.0
  for at, stop in stops { moment += (F64(at) - middle) * (stop - mean) }
  step = 12.0 * moment / (count * (count * count - 1.0))
  List.filled_by(stops.size, at => mean + (F64(at) - middle) * step)
}

// Returns the fit as a shape that's about as precise as the grid, or none if a code can't hold it.
pub fn Fit.rounded(self, grid: Grid) -> Shape? {
  (first, last) = (@stops[0], @stops[@stops.size - 1])
  match @track {
    :line(origin, heading) => {
      row = Row {
        first: try origin.plus(heading.scaled(first)).on_grid(grid),
        span: try heading.scaled(last - first).on_grid(grid),
      }

      :along(:row(row), try @gaps(grid))
    }
    :circle(center, radius) => {
      unit = vector.angle_unit(radius, grid)
      sweep = (last - first) / radius
      closed_sweep = sweep.abs() * F64(@stops.size) / F64(@stops.size - 1)
      is_ring = @pace is :even and (closed_sweep - tau).abs() * radius <= F64(grid)
      arc = Arc {
        center: try center.on_grid(grid),
        radius: try Radius.of(try vector.round_to(radius, grid)),
        start: (try vector.round_angle(first / radius, unit)).floor_mod(full_turn),
        sweep: try Sweep.of(
          try vector.round_angle(if is_ring { tau.copysign(sweep) } else { sweep }, unit)
        ),
      }

      :along(:arc(arc), try @gaps(grid))
    }
  }
}

// It's the stops that are rounded and not the gaps, so that errors don't add up along the curve.
fn Fit.gaps(self, grid: Grid) -> List<Gap>? {
  if @pace is :even { return List.filled(@stops.size - 1, 1) }
  var gaps = List<Gap>(), passed = 0
  for stop in @stops[1..] {
    reached = (try vector.round_to((stop - @stops[0]).abs(), grid)) / grid
    gaps.push(try Gap.of(reached - passed))
    passed = reached
  }

  gaps
}
