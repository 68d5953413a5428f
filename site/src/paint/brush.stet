// Small marks that the other painters share. All sizes are in the floor's units.
import browser
import math { tau }
import ../rules/point { Point }
import ../vector { Vector }

pub fn between(from: Point, to: Point, share: F64) -> Vector {
  Vector.of(from) + (Vector.of(to) - Vector.of(from)) * share
}

// A number from 0 to 1 that looks random, but depends only on its arguments. So a moment of the
// show looks the same however it's reached, which is what lets it be scrubbed.
pub fn noise(seed: Int, channel: Int) -> F64 {
  wave = (F64(seed) * 12.9898 + F64(channel) * 78.233).sin() * 43758.5453
  wave - wave.floor()
}

pub fn disc(pen: CanvasRenderingContext2D, center: Vector, radius: F64, color: Str) {
  pen.fill_style = color
  pen.begin_path()
  pen.arc(center.x, center.y, radius, 0, tau)
  pen.fill()
}

pub fn ring(pen: CanvasRenderingContext2D, center: Vector, radius: F64, width: F64, color: Str) {
  pen.stroke_style = color
  pen.line_width = width
  pen.begin_path()
  pen.arc(center.x, center.y, radius, 0, tau)
  pen.stroke()
}

pub fn streak(pen: CanvasRenderingContext2D, path: [Vector], width: F64, color: Str) {
  pen.stroke_style = color
  pen.line_width = width
  pen.begin_path()
  for corner in path { pen.line_to(corner.x, corner.y) }
  pen.stroke()
}

// A pool of light. `rgb` is three numbers, such as "255 120 0".
pub fn glow(pen: CanvasRenderingContext2D, center: Vector, radius: F64, rgb: Str, strength: F64) {
  light = pen.create_radial_gradient(center.x, center.y, 0, center.x, center.y, radius)
  light.add_color_stop(0, "rgb({rgb} / {strength.to_fixed(3)})")
  light.add_color_stop(0.35, "rgb({rgb} / {(strength * 0.3).to_fixed(3)})")
  light.add_color_stop(1, "rgb({rgb} / 0)")
  pen.fill_style = light
  pen.fill_rect(center.x - radius, center.y - radius, radius * 2.0, radius * 2.0)
}
