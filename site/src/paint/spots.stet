// Paints the spots' rings and labels. `pixel` is one of a label's pixels, in the floor's units.
import browser
import ../labels/layout { Label }
import ../labels/shapes { Pointer }
import ../rules/page_scale { ring_radius, ring_width }
import ../rules/show { Flare, Show }
import ../vector { Vector }
import ./brush { disc, ring, streak }
import ./flames { age_of }

const ink = "#1c0d08"

fn color_of(show: Show, flare: Flare) -> Str {
  if show.timing(flare) == :in_time { "#ffe2a0" } else { "#8fd0ff" }
}

pub fn paint_rings(pen: CanvasRenderingContext2D, show: Show, pixel: F64) {
  for flare in show.flares {
    (center, color) = (Vector.of(flare.place), color_of(show, flare))
    ring(pen, center, ring_radius * pixel, ring_width * pixel, color)
    disc(pen, center, 3.0 * pixel, color)
  }
}

// A label is left out, with its pointer, while its own spot flares.
pub fn paint_labels(
  pen: CanvasRenderingContext2D,
  show: Show,
  labels: [Label],
  tick: Int,
  pixel: F64,
) {
  shown = List.filled_by(labels.size, i => i).filter(i => age_of(show.flares[i], tick) is none)
  for pointer in shown.filter_map(i => labels[i].pointer()) { paint_pointer(pen, pointer, pixel) }
  for i in shown {
    paint_label(pen, labels[i], color_of(show, show.flares[i]), pixel)
  }
}

// No kindling is dashed or white. The ink between the dashes shows it where it crosses a line.
fn paint_pointer(pen: CanvasRenderingContext2D, pointer: Pointer, pixel: F64) {
  path = [pointer.from * pixel, pointer.to * pixel]
  pen.save()
  pen.line_cap = :butt
  streak(pen, path, 1.3 * pixel, ink)
  pen.set_line_dash([2.5 * pixel, 2.0 * pixel])
  streak(pen, path, 1.3 * pixel, "white")
  pen.restore()
}

fn paint_label(pen: CanvasRenderingContext2D, label: Label, color: Str, pixel: F64) {
  center = label.pill.center * pixel
  half = Vector { x: label.pill.half * pixel, y: 0.0 }
  streak(pen, [center - half, center + half], 2.0 * label.pill.radius * pixel, color)
  pen.font = "700 {12.0 * pixel}px system-ui, sans-serif"
  pen.text_align = :center
  pen.fill_style = ink
  pen.fill_text(label.text, center.x, center.y + 4.3 * pixel)
}
