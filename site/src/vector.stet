// A place or a direction that, unlike a Point, isn't rounded and needn't be on the floor.
import ./rules/point { Point }

pub data Vector { x: F64, y: F64 }
pub Vector is vector

pub fn Vector.of(point: Point) -> Vector { Vector { x: F64(point.x), y: F64(point.y) } }
pub fn Vector.at_angle(angle: F64) -> Vector { Vector { x: angle.cos(), y: angle.sin() } }
