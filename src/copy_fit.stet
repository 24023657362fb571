// Fits a transform to pairs of points, by least squares, and rounds it for the format. Taken as a
// complex number, a vector is also a turn and a scale.
import ./format { Grid }
import ./geometry { Scale, Transform, full_turn, same_size }
import ./vector { Vector }

// Running sums, so that a search can refit after every pair that it adds.
pub type Sums {
  is_mirrored: Bool,
  count: F64 = 0.0,
  sources: Vector = Vector {},
  targets: Vector = Vector {},
  source_squares: F64 = 0.0,
  products: Vector = Vector {},
}

pub fn Sums.new(is_mirrored: Bool) -> Sums { Sums { is_mirrored } }

pub fn Sums.add(edit self, source: Vector, target: Vector) {
  flipped = flip(source, @is_mirrored)
  @count += 1.0
  @sources = @sources.plus(flipped)
  @targets = @targets.plus(target)
  @source_squares += flipped.dot(flipped)
  @products = @products.plus(Vector { x: flipped.dot(target), y: flipped.cross(target) })
}

fn flip(point: Vector, is_mirrored: Bool) -> Vector {
  if is_mirrored { Vector { x: -point.x, y: point.y } } else { point }
}

fn multiply(a: Vector, b: Vector) -> Vector {
  Vector { x: a.x * b.x - a.y * b.y, y: a.x * b.y + a.y * b.x }
}

pub type Fit {
  is_mirrored: Bool,
  count: F64,
  source_mean: Vector,
  target_mean: Vector,
  factor: Vector,
  spread: F64,  // the sum of the sources' squared distances from their mean
}

pub fn Sums.fit(self) -> Fit {
  (source_mean, target_mean) = (@sources.scaled(1.0 / @count), @targets.scaled(1.0 / @count))
  spread = @source_squares - source_mean.dot(@sources)
  covariance =
    @products.minus(Vector { x: source_mean.dot(@targets), y: source_mean.cross(@targets) })

  // Sources that share one mark can only be moved.
  factor = if spread < 1.0 { Vector { x: 1.0 } } else { covariance.scaled(1.0 / spread) }
  Fit {
    is_mirrored: @is_mirrored,
    count: @count,
    source_mean,
    target_mean,
    factor,
    spread: max(spread, 1.0),
  }
}

pub fn Fit.squared_miss(self, source: Vector, target: Vector) -> F64 {
  offset = flip(source, @is_mirrored).minus(@source_mean)
  miss = multiply(offset, @factor).plus(@target_mean).minus(target)
  miss.dot(miss)
}

// Returns the point that the fit takes to this target.
pub fn Fit.source_for(self, target: Vector) -> Vector {
  inverse = Vector { x: @factor.x, y: -@factor.y }.scaled(1.0 / @factor.dot(@factor))
  flip(multiply(target.minus(@target_mean), inverse).plus(@source_mean), @is_mirrored)
}

// Returns how much to widen a squared miss's limit at this source, since a fit to a few points is
// less sure the further it is from them.
pub fn Fit.doubt(self, source: Vector) -> F64 {
  offset = flip(source, @is_mirrored).minus(@source_mean)
  1.0 + 1.0 / @count + offset.dot(offset) / @spread
}

// Returns a transform that's about as precise as the grid, or none if a code can't hold it.
pub fn Fit.rounded(self, grid: Grid) -> Transform? {
  radius = (2.0 * @spread / @count).sqrt()
  turn = try vector.round_angle(@factor.angle(), vector.angle_unit(radius * @factor.length(), grid))
  scale_unit = format.grids.first_where(unit => radius * F64(unit) <= F64(grid * same_size)) else 1
  scale = try Scale.of(try vector.round_to(@factor.length() * F64(same_size), scale_unit))

  // The shift comes last, so that it makes up for what rounding did to the turn and the scale.
  radians = (F64(turn) / 1000.0).to_radians()
  factor = Vector { x: radians.cos(), y: radians.sin() }.scaled(F64(scale) / F64(same_size))
  shift = try @target_mean.minus(multiply(@source_mean, factor)).on_grid(grid)
  Transform { is_mirrored: @is_mirrored, turn: turn.floor_mod(full_turn), scale, shift }
}

// Returns the shift whose worst miss is least, for points that should move by these offsets, or
// none if they differ by too much. Least squares may push points that were at the edge of the slack
// past it.
pub fn safest_shift(offsets: [Vector], slack: F64) -> Vector? {
  first = try offsets.first()
  if worst_miss(offsets, first) > 2.0 * slack { return none }
  x = least_near(first.x, slack, across => worst_miss(offsets, safest_at(offsets, across, slack)))
  safest_at(offsets, x, slack)
}

fn safest_at(offsets: [Vector], x: F64, slack: F64) -> Vector {
  Vector { x, y: least_near(offsets[0].y, slack, y => worst_miss(offsets, Vector { x, y })) }
}

fn worst_miss(offsets: [Vector], shift: Vector) -> F64 {
  var worst = 0.0
  for offset in offsets {
    worst = max(worst, offset.minus(shift).dot(offset.minus(shift)))
  }

  worst.sqrt()
}

// Returns where a convex cost is least, to a twentieth of a millimetre.
fn least_near(middle: F64, reach: F64, cost: fn(F64) -> F64) -> F64 {
  var low = middle - reach, high = middle + reach
  while high - low > 0.05 {
    third = (high - low) / 3.0
    if cost(low + third) < cost(high - third) { high -= third } else { low += third }
  }

  (low + high) / 2.0
}
