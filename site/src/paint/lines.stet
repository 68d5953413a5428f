// Paints the kindling that's left, and the embers and ash of what has burned.
import browser
import ../rules/burn { Burn }
import ../rules/show { Fuse, ticks_per_second }
import ./brush { Vector, between, disc, noise, streak }

pub const kindling_color = "hsl(38 95% 64%)"
const unlit_color = "#7b8499"
const cooling_seconds = 2.4

pub fn paint_lines(pen: CanvasRenderingContext2D, fuses: [Fuse], tick: Int, has_start: Bool) {
  paint_halo(pen, fuses, tick, has_start)
  for i, fuse in fuses {
    burn = fuse.burn else {
      paint_part(pen, fuse, 0, fuse.fuel, if has_start { unlit_color } else { kindling_color })
      continue
    }

    (near, far) = burn.eaten(tick)
    if near > 0 {
      paint_ember(pen, fuse, 0, near, tick - burn.from_tick - near / 2, i)
    }

    if far > 0 {
      paint_ember(pen, fuse, fuse.fuel - far, fuse.fuel, tick - burn.to_tick - far / 2, i)
    }

    if near + far < fuse.fuel {
      paint_part(pen, fuse, near, fuse.fuel - far, tuned_color(fuse))
    }
  }
}

// The place that has this much of the stretch's fuel between it and the `from` end.
pub fn place_on(fuse: Fuse, fuel: Int) -> Vector {
  between(fuse.from, fuse.to, F64(fuel) / F64(fuse.fuel))
}

fn paint_part(pen: CanvasRenderingContext2D, fuse: Fuse, from: Int, to: Int, color: Str) {
  streak(pen, [place_on(fuse, from), place_on(fuse, to)], fuse.thickness(), color)
}

// Thickened lines turn to copper, and thinned ones to cream.
fn tuned_color(fuse: Fuse) -> Text {
  change = ((F64(fuse.fuel) / F64(fuse.drawn_fuel)).log2() * 3.0).clamp(-1.0, 1.0)
  lightness = 64.0 - change * if change < 0.0 { 24.0 } else { 10.0 }
  "hsl({(38.0 - 16.0 * change).round()} 95% {lightness.round()}%)"
}

// It's one path, so that the glow doesn't pile up where stretches meet.
fn paint_halo(pen: CanvasRenderingContext2D, fuses: [Fuse], tick: Int, has_start: Bool) {
  pen.begin_path()
  var is_joined = false
  for i, fuse in fuses {
    glows = if fuse.burn is some(burn) {
      tick < burn.last_tick() + ticks_per_second
    } else {
      not has_start
    }

    if glows {
      if not is_joined or fuses[i - 1].to != fuse.from { pen.move_to(fuse.from.x, fuse.from.y) }
      pen.line_to(fuse.to.x, fuse.to.y)
    }

    is_joined = glows
  }

  pen.stroke_style = "rgb(255 130 30 / 0.06)"
  for width in [30, 20, 12] {
    pen.line_width = width
    pen.stroke()
  }
}

fn paint_ember(pen: CanvasRenderingContext2D, fuse: Fuse, from: Int, to: Int, age: Int, seed: Int) {
  seconds = F64(age) / F64(ticks_per_second)
  heat = max(1.0 - seconds / (cooling_seconds * (0.75 + 0.25 * noise(seed, 0))), 0.0)
  hue = (4.0 + 46.0 * heat.powi(3)).round()
  saturation = min(4.0 + 260.0 * heat, 100.0).round()
  lightness = (31.0 + 8.0 * noise(seed, 1) + 38.0 * heat.powi(3)).round()
  paint_part(pen, fuse, from, to, "hsl({hue} {saturation}% {lightness}%)")
  if heat < 0.2 {
    scatter =
      Vector.at_angle(noise(seed, 2) * 7.0) * (fuse.thickness() / 2.0 + 5.0 * noise(seed, 3))
    disc(pen, place_on(fuse, from) + scatter, 0.5 + noise(seed, 4), "rgb(170 160 152 / 0.5)")
  }
}
