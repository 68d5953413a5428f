// Paints the kindling that's left, and the embers and ash of what has burned.
import browser
import ../rules/burn { Burn }
import ../rules/show { Fuse, seconds_in, ticks_per_second }
import ../vector { Vector }
import ./brush { between, disc, noise, streak }

pub const kindling_color = "hsl(38 95% 64%)"
const unlit_color = "#7b8499"
const cooling_seconds = 2.4

pub fn paint_lines(pen: CanvasRenderingContext2D, fuses: [Fuse], tick: Int, has_start: Bool) {
  paint_halo(pen, fuses, tick, has_start)
  var first = 0
  while first < fuses.size {
    end = end_of_run(fuses, first, tick)
    if fuses[first].burn is some(burn) and has_caught(fuses[first], tick) {
      paint_burning(pen, fuses[first], burn, tick, first)
    } else {
      paint_waiting(pen, fuses[first..end], has_start)
    }

    first = end
  }
}

// A path that overlaps itself often is slow to fill, so a run has at most this many stretches.
const longest_run = 16

// A run of stretches that haven't caught, and look alike, is quicker to paint as one path.
fn end_of_run(fuses: [Fuse], first: Int, tick: Int) -> Int {
  var end = first + 1
  while end < min(fuses.size, first + longest_run) and goes_on(fuses[end - 1], fuses[end], tick) {
    end += 1
  }

  end
}

fn goes_on(fuse: Fuse, next: Fuse, tick: Int) -> Bool {
  fuse.to == next.from
    and not has_caught(fuse, tick)
    and not has_caught(next, tick)
    and fuse.fuel * next.length == next.fuel * fuse.length
    and fuse.drawn_fuel * next.length == next.drawn_fuel * fuse.length
}

fn has_caught(fuse: Fuse, tick: Int) -> Bool {
  fuse.burn is some(burn) and tick > burn.first_tick()
}

fn paint_waiting(pen: CanvasRenderingContext2D, run: [Fuse], has_start: Bool) {
  color: Text = if run[0].burn is not none {
    tuned_color(run[0])
  } else if has_start {
    unlit_color
  } else {
    kindling_color
  }

  path = [Vector.of(run[0].from)] + run.map(fuse => Vector.of(fuse.to))
  streak(pen, path, run[0].thickness(), color)
}

fn paint_burning(pen: CanvasRenderingContext2D, fuse: Fuse, burn: Burn, tick: Int, seed: Int) {
  (near, far) = burn.eaten(tick)
  if near > 0 {
    paint_ember(pen, fuse, 0, near, tick - burn.from_tick - near / 2, seed)
  }

  if far > 0 {
    paint_ember(pen, fuse, fuse.fuel - far, fuse.fuel, tick - burn.to_tick - far / 2, seed)
  }

  if near + far < fuse.fuel {
    paint_part(pen, fuse, near, fuse.fuel - far, tuned_color(fuse))
  }
}

// The place that has this much of the stretch's fuel between it and the `from` end.
pub fn place_on(fuse: Fuse, fuel: Int) -> Vector {
  between(fuse.from, fuse.to, F64(fuel) / F64(fuse.fuel))
}

fn paint_part(pen: CanvasRenderingContext2D, fuse: Fuse, from: Int, to: Int, color: Str) {
  streak(pen, [place_on(fuse, from), place_on(fuse, to)], fuse.thickness(), color)
}

// Thickened lines turn to copper, and thinned ones to cream.
fn tuned_color(fuse: Fuse) -> Text {
  change = ((F64(fuse.fuel) / F64(fuse.drawn_fuel)).log2() * 3.0).clamp(-1.0, 1.0)
  lightness = 64.0 - change * if change < 0.0 { 24.0 } else { 10.0 }
  "hsl({(38.0 - 16.0 * change).round()} 95% {lightness.round()}%)"
}

// It's one path, so that the glow doesn't pile up where stretches meet.
fn paint_halo(pen: CanvasRenderingContext2D, fuses: [Fuse], tick: Int, has_start: Bool) {
  pen.begin_path()
  var is_joined = false
  for i, fuse in fuses {
    glows = if fuse.is_bridge {
      false  // It lies within the glow of the lines that it joins.
    } else if fuse.burn is some(burn) {
      tick < burn.last_tick() + ticks_per_second
    } else {
      not has_start
    }

    if glows {
      if not is_joined or fuses[i - 1].to != fuse.from { pen.move_to(fuse.from.x, fuse.from.y) }
      pen.line_to(fuse.to.x, fuse.to.y)
    }

    is_joined = glows
  }

  pen.stroke_style = "rgb(255 130 30 / 0.06)"
  for width in [30, 20, 12] {
    pen.line_width = width
    pen.stroke()
  }
}

fn paint_ember(pen: CanvasRenderingContext2D, fuse: Fuse, from: Int, to: Int, age: Int, seed: Int) {
  seconds = seconds_in(age)
  heat = max(1.0 - seconds / (cooling_seconds * (0.75 + 0.25 * noise(seed, 0))), 0.0)
  hue = (4.0 + 46.0 * heat.powi(3)).round()
  saturation = min(4.0 + 260.0 * heat, 100.0).round()
  lightness = (31.0 + 8.0 * noise(seed, 1) + 38.0 * heat.powi(3)).round()
  paint_part(pen, fuse, from, to, "hsl({hue} {saturation}% {lightness}%)")
  if heat < 0.2 {
    scatter =
      Vector.at_angle(noise(seed, 2) * 7.0) * (fuse.thickness() / 2.0 + 5.0 * noise(seed, 3))
    disc(pen, place_on(fuse, from) + scatter, 0.5 + noise(seed, 4), "rgb(170 160 152 / 0.5)")
  }
}
