import ./point { Point }
import ./stroke { Stroke, Thickness }

pub fn at(x: Int, y: Int) -> Point { Point { x, y } }

pub fn line(corners: [(Int, Int)], thickness: Thickness = 5) -> Stroke {
  Stroke.through(thickness, corners.map(((x, y)) => at(x, y)))
}
