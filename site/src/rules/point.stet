// Places on the oven floor. They're whole numbers, so whether two lines cross has an exact answer.
import json { Json }

pub const floor_width = 1200
pub const floor_height = 800

// y points down.
pub data Point { x: Int, y: Int } where 0 <= x <= floor_width and 0 <= y <= floor_height
pub Point is Json

// It's none if that's off the floor.
pub fn Point.at(x: Int, y: Int) -> Point? {
  if 0 <= x <= floor_width and 0 <= y <= floor_height { Point { x, y } } else { none }
}

// The place on the floor that's closest to a position, which may be outside it.
pub fn Point.nearest(x: F64, y: F64) -> Point {
  Point {
    x: x.round().to_int_clamped(0, floor_width),
    y: y.round().to_int_clamped(0, floor_height),
  }
}

// The same place on the other side of the floor, left to right.
pub fn Point.reflected(self) -> Point { Point { x: floor_width - @x, y: @y } }

pub fn Point.distance_squared(self, other: Point) -> Int {
  (@x - other.x) * (@x - other.x) + (@y - other.y) * (@y - other.y)
}

pub fn Point.distance(self, other: Point) -> F64 { F64(@distance_squared(other)).sqrt() }

pub fn Point.is_within(self, radius: Int, other: Point) -> Bool {
  @distance_squared(other) <= radius * radius
}

// The place that's `part / whole` of the way to `other`.
pub fn Point.toward(self, other: Point, part: Int, whole: Int) -> Point {
  require 0 <= part <= whole and whole > 0
  claim result.is_along(self, other, part, whole)

  Point { x: blend(@x, other.x, part, whole), y: blend(@y, other.y, part, whole) }
}

fn blend(from: Int, to: Int, part: Int, whole: Int) -> Int {
  proved require from >= 0 and to >= 0 and 0 <= part <= whole and whole > 0
  claim is_blend(result, from, to, part, whole)

  (2 * (from * whole + (to - from) * part) + whole) / (2 * whole)
}

// Whether this is the place that's `part / whole` of the way along, rounded to whole numbers.
pub spec fn Point.is_along(self, from: Point, to: Point, part: Int, whole: Int) -> Bool {
  0 <= part <= whole
    and whole > 0
    and is_blend(@x, from.x, to.x, part, whole)
    and is_blend(@y, from.y, to.y, part, whole)
}

// A half is rounded up.
pub spec fn is_blend(rounded: Int, from: Int, to: Int, part: Int, whole: Int) -> Bool {
  -whole < 2 * ((rounded - from) * whole - (to - from) * part) <= whole
}
