// The figures that a code can name, and the marks that they give. It's all in whole numbers, so
// that every machine gets the same marks. Angles are thousandths of a degree, from +x towards +y.

must not panic

import ./show { Mark }

// An arc's center may be well off the floor.
pub const max_length = 8 * show.max_coordinate
pub const full_turn = 360_000

pub type Length = Int where -max_length <= it <= max_length
pub type Radius = Int where 0 <= it <= max_length
pub type Bearing = Int where 0 <= it < full_turn
pub type Sweep = Int where -full_turn <= it <= full_turn

// The space between neighbors on a curve, as a share of the whole.
pub type Gap = Int where 1 <= it <= max_length
pub type GapTotal = Int where 0 <= it <= max_length * show.max_dancers

pub data Point { x: Length, y: Length }
pub data Row { first: Point, span: Point }

// A sweep of a full turn makes a ring, which has a gap of 1 from its last dancer to its first.
pub data Arc { center: Point, radius: Radius, start: Bearing, sweep: Sweep }

pub type Curve = row(Row) | arc(Arc)

pub fn row_between(a: Mark, b: Mark) -> Row {
  Row { first: Point { x: a.x, y: a.y }, span: Point { x: b.x - a.x, y: b.y - a.y } }
}

// Returns the mark that's `passed` of `total` along the curve, or none if that's off the floor.
pub fn Curve.mark(self, passed: GapTotal, total: GapTotal) -> Mark? {
  require total > 0

  match self {
    :row(row) => {
      x = row.first.x + divide(row.span.x * passed, total)
      y = row.first.y + divide(row.span.y * passed, total)
      Mark.at(x, y)
    }
    :arc(arc) => {
      parts = if arc.is_ring() { total + 1 } else { total }
      (cos, sin) = direction((arc.start + divide(arc.sweep * passed, parts)).floor_mod(full_turn))
      Mark.at(
        arc.center.x + divide(arc.radius * cos, one),
        arc.center.y + divide(arc.radius * sin, one),
      )
    }
  }
}

pub fn Arc.is_ring(self) -> Bool { @sweep.abs() == full_turn }

// Scales are in thousandths.
pub const same_size = 1000
pub const max_scale = 16 * same_size

pub type Scale = Int where 0 <= it <= max_scale

// The steps apply in this order, about the origin. Mirroring negates x.
pub data Transform { is_mirrored: Bool, turn: Bearing, scale: Scale, shift: Point }

pub const unchanged = Transform {
  is_mirrored: false,
  turn: 0,
  scale: same_size,
  shift: Point { x: 0, y: 0 },
}

// Returns none if the mark ends up off the floor.
pub fn Transform.apply(self, mark: Mark) -> Mark? {
  (cos, sin) = direction(@turn)
  (along, across) = (divide(cos * @scale, same_size), divide(sin * @scale, same_size))
  x = if @is_mirrored { -mark.x } else { mark.x }
  Mark.at(
    @shift.x + divide(x * along - mark.y * across, one),
    @shift.y + divide(x * across + mark.y * along, one),
  )
}

// Rounds to the nearest whole number, and halves upward.
inline fn divide(dividend: Int, divisor: Int) -> Int {
  require -(1 << 62) <= dividend <= 1 << 62, 0 < divisor <= 1 << 62

  (dividend + divisor / 2).floor_div(divisor)
}

// Sines and cosines have 30 binary places.
const one = 1 << 30

type Fraction = Int where -one <= it <= one

const whole_degrees: List<(Fraction, Fraction)> =
  List.filled_by(360, at => rounded_direction(at * 1000))

const thousandths: List<(Fraction, Fraction)> = List.filled_by(1000, at => rounded_direction(at))

// This runs only as the program is built, and a test pins the tables that it fills.
fn rounded_direction(angle: Int) -> (Fraction, Fraction) {
  radians = (F64(angle) / 1000.0).to_radians()
  (to_fraction(radians.cos()), to_fraction(radians.sin()))
}

fn to_fraction(value: F64) -> Fraction { (value * F64(one)).round().to_int_clamped(-one, one) }

// Returns the cosine and the sine.
fn direction(angle: Bearing) -> (Int, Int) {
  (cos_a, sin_a) = whole_degrees[angle / 1000]
  (cos_b, sin_b) = thousandths[angle % 1000]
  (divide(cos_a * cos_b - sin_a * sin_b, one), divide(sin_a * cos_b + cos_a * sin_b, one))
}
