// Paints the salamander from above, with its nose at the start.
import browser
import ../posture { girths, limbs_at, spine_at }
import ../rules/point { Point }
import ../vector { Vector }
import ./brush { disc, glow, streak }

const skin = "#f0552a"
const markings = "#ffd65c"

pub fn paint_salamander(pen: CanvasRenderingContext2D, start: Point, heading: F64, wriggle: F64) {
  pen.save()
  pen.translate(start.x, start.y)
  pen.rotate(heading)
  spine = spine_at(wriggle)
  glow(pen, spine[8], 100.0, "255 100 30", 0.3)
  for limb in limbs_at(wriggle) { streak(pen, [limb.from, limb.to], limb.width, skin) }
  for i in 5..19 by 2 {
    disc(
      pen,
      spine[i] + Vector { x: 0.0, y: girths[i] * (F64(i % 4) - 2.0) * 0.3 },
      girths[i] * 0.36,
      markings,
    )
  }

  for side in [-1.0, 1.0] {
    eye = spine[1] + Vector { x: 2.0, y: 7.5 * side }
    disc(pen, eye, 4.0, markings)
    disc(pen, eye + Vector { x: 0.8, y: 0.0 }, 2.5, "#1c0d08")
  }

  pen.restore()
}
