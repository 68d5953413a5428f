// Paints one moment of the show, but for its labels. The bricks behind it are the canvas's
// background, in style.css.
import browser
import ../rules/point { Point, floor_height, floor_width }
import ../rules/show { Show, seconds_in }
import ./flames { paint_flames }
import ./lines { paint_lines }
import ./salamander { paint_salamander }
import ./spots { paint_rings }

// `heading` is the salamander's. `pixel` is the size of one of a label's pixels, in the floor's
// units.
pub fn paint_scene(
  pen: CanvasRenderingContext2D,
  show: Show,
  start: Point?,
  heading: F64,
  tick: Int,
  pixel: F64,
) {
  pen.clear_rect(0, 0, floor_width, floor_height)
  pen.line_cap = :round
  pen.line_join = :round
  paint_lines(pen, show.fuses, tick, start is not none)
  if start is some(place) {
    paint_salamander(pen, place, heading, 4.0 * seconds_in(tick))
  }

  paint_rings(pen, show, pixel)
  paint_flames(pen, show, tick)
}
