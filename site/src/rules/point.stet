// Places on the oven floor. They're whole numbers, so whether two lines cross has an exact answer.
pub const floor_width = 1200
pub const floor_height = 800

// y points down.
pub data Point { x: Int, y: Int } where 0 <= x <= floor_width and 0 <= y <= floor_height

// The place on the floor that's closest to a position, which may be outside it.
pub fn Point.nearest(x: F64, y: F64) -> Point {
  Point {
    x: x.round().to_int_clamped(0, floor_width),
    y: y.round().to_int_clamped(0, floor_height),
  }
}

pub fn Point.distance_squared(self, other: Point) -> Int {
  (@x - other.x) * (@x - other.x) + (@y - other.y) * (@y - other.y)
}

pub fn Point.distance(self, other: Point) -> F64 { F64(@distance_squared(other)).sqrt() }

pub fn Point.is_within(self, reach: Int, other: Point) -> Bool {
  @distance_squared(other) <= reach * reach
}

// The place that's `share` of the way to `other`, where 1 is all the way.
pub fn Point.toward(self, other: Point, share: F64) -> Point {
  Point.nearest(F64(@x) + F64(other.x - @x) * share, F64(@y) + F64(other.y - @y) * share)
}
