// Unrounded points and offsets, which only the encoder uses.
import math { tau }
import ./format { AngleUnit, Grid }
import ./geometry { Length, Point, full_turn }
import ./show { Mark }

pub data Vector { x: F64 = 0.0, y: F64 = 0.0 }

pub fn of(mark: Mark) -> Vector { Vector { x: F64(mark.x), y: F64(mark.y) } }

pub fn Vector.plus(self, other: Vector) -> Vector { Vector { x: @x + other.x, y: @y + other.y } }
pub fn Vector.minus(self, other: Vector) -> Vector { Vector { x: @x - other.x, y: @y - other.y } }
pub fn Vector.scaled(self, factor: F64) -> Vector { Vector { x: @x * factor, y: @y * factor } }
pub fn Vector.dot(self, other: Vector) -> F64 { @x * other.x + @y * other.y }
pub fn Vector.cross(self, other: Vector) -> F64 { @x * other.y - @y * other.x }
pub fn Vector.length(self) -> F64 { @dot(self).sqrt() }
pub fn Vector.angle(self) -> F64 { @y.atan2(@x) }

// Returns the nearest point of the grid, or none if a code can't hold it.
pub fn Vector.on_grid(self, grid: Grid) -> Point? {
  Point { x: try Length.of(try round_to(@x, grid)), y: try Length.of(try round_to(@y, grid)) }
}

// Returns the nearest multiple of `unit`, or none if that's not a number that an Int can hold.
pub fn round_to(value: F64, unit: Int) -> Int? {
  ((value / F64(unit)).round() * F64(unit)).to_int()
}

pub fn round_angle(radians: F64, unit: AngleUnit) -> Int? {
  round_to(radians / tau * F64(full_turn), unit)
}

// Returns the coarsest unit of angle that's as fine as the grid at this distance from the center.
pub fn angle_unit(radius: F64, grid: Grid) -> AngleUnit {
  format.angle_units.first_where(unit => radius * tau * F64(unit) <= F64(grid * full_turn)) else 1
}
