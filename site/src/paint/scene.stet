// Paints one moment of the show. The bricks behind it are the canvas's background, in style.css.
import browser
import ../rules/point { Point, floor_height, floor_width }
import ../rules/show { Show, ticks_per_second }
import ./brush { Vector, disc, ring, streak }
import ./flames { paint_flames }
import ./lines { paint_lines }
import ./salamander { paint_salamander }

// `pixel` is the size of one of the page's pixels, in the floor's units. Labels are sized by it, so
// that they can be read on a phone.
pub fn paint_scene(
  pen: CanvasRenderingContext2D,
  show: Show,
  start: Point?,
  tick: Int,
  pixel: F64,
) {
  pen.clear_rect(0, 0, floor_width, floor_height)
  pen.line_cap = :round
  pen.line_join = :round
  paint_lines(pen, show.fuses, tick, start is not none)
  if start is some(place) {
    paint_salamander(pen, place, 4.0 * F64(tick) / F64(ticks_per_second))
  }

  for i, flare in show.flares {
    warning = match show.timing(flare) {
      :in_time => ""
      :early(_) => " early"
      :late(_) => " late"
      :unreached => " unlit"
    }

    color = if warning.is_empty() { "#ffe2a0" } else { "#8fd0ff" }
    paint_spot(pen, Vector.of(flare.place), "{i + 1}{warning}", color, min(pixel, 2.6))
  }

  paint_flames(pen, show, tick)
}

fn paint_spot(pen: CanvasRenderingContext2D, place: Vector, label: Str, color: Str, pixel: F64) {
  ring(pen, place, 8.0 * pixel, 1.5 * pixel, color)
  disc(pen, place, 3.0 * pixel, color)

  // The label goes above the spot, unless that would put it off the floor.
  half = Vector { x: F64(label.size - 1) * 3.2 * pixel + 0.1, y: 0.0 }
  margin = half.x + 12.0 * pixel
  center = Vector {
    x: place.x.clamp(margin, F64(floor_width) - margin),
    y: place.y + 23.0 * if place.y < 36.0 * pixel { pixel } else { -pixel },
  }

  streak(pen, [center - half, center + half], 19.0 * pixel, color)
  pen.font = "700 {12.0 * pixel}px system-ui, sans-serif"
  pen.text_align = :center
  pen.fill_style = "#1c0d08"
  pen.fill_text(label, center.x, center.y + 4.3 * pixel)
}
