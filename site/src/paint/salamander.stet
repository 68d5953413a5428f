// Paints the salamander from above, with its nose at the start.
import browser
import ../rules/point { Point, floor_height }
import ./brush { Vector, disc, glow, streak }

const skin = "#f0552a"
const markings = "#ffd65c"

// How wide it is on each side of its spine, from nose to tail.
const girths: List<F64> = [
  6.0, 10.0, 11.5, 10.0, 7.5, 8.0, 9.5, 10.5, 11.0, 11.0, 10.5, 9.5, 8.5, 7.0, 6.0, 5.2, 4.5, 3.9,
  3.3, 2.8, 2.3, 1.8, 1.3, 0.9,
]

pub fn paint_salamander(pen: CanvasRenderingContext2D, start: Point, wriggle: F64) {
  pen.save()
  pen.translate(start.x, start.y)

  // Its tail points away from any wall that's close.
  pen.scale(if start.x < 140 { -1 } else { 1 }, if start.y > floor_height - 60 { -1 } else { 1 })
  spine = spine_at(wriggle)
  glow(pen, spine[8], 100.0, "255 100 30", 0.3)
  for side in [-1.0, 1.0] {
    paint_leg(pen, spine[6], side, 9.0 + 4.0 * side * wriggle.sin())
    paint_leg(pen, spine[12], side, -3.0 - 4.0 * side * wriggle.sin())
  }

  for i in 1..spine.size { streak(pen, spine[i - 1..i + 1], girths[i] * 2.0, skin) }
  for i in 5..19 by 2 {
    disc(
      pen,
      spine[i] + Vector { x: 0.0, y: girths[i] * (F64(i % 4) - 2.0) * 0.3 },
      girths[i] * 0.36,
      markings,
    )
  }

  for side in [-1.0, 1.0] {
    eye = spine[1] + Vector { x: 2.0, y: 7.5 * side }
    disc(pen, eye, 4.0, markings)
    disc(pen, eye + Vector { x: 0.8, y: 0.0 }, 2.5, "#1c0d08")
  }

  pen.restore()
}

fn spine_at(wriggle: F64) -> List<Vector> {
  var spine = List<Vector>(), place = Vector { x: -11.0, y: 0.0 }
  for i in 0..girths.size {
    spine.push(place)
    along = F64(i) / F64(girths.size)
    place = place - Vector.at_angle((along * 7.0 - wriggle).sin() * along * 1.3) * 5.5
  }

  spine
}

fn paint_leg(pen: CanvasRenderingContext2D, hip: Vector, side: F64, stride: F64) {
  foot = hip + Vector { x: stride, y: 22.0 * side }
  streak(pen, [hip, hip + Vector { x: -stride * 0.4, y: 16.0 * side }, foot], 5.0, skin)
  for angle in [0.1, 0.9, 1.7] {
    streak(pen, [foot, foot + Vector.at_angle(angle * side) * 6.5], 2.4, skin)
  }
}
