// Paints the running flames, their sparks and the spots' flares.
import browser
import math { tau }
import ../rules/show { Flare, Show, seconds_in }
import ../vector { Vector }
import ./brush { disc, glow, noise, ring, streak }
import ./lines { place_on }

const spark_seconds = 1.1
const flare_seconds = 2.4

pub fn paint_flames(pen: CanvasRenderingContext2D, show: Show, tick: Int) {
  pen.global_composite_operation = :lighter
  for i, fuse in show.fuses {
    burn = fuse.burn else continue
    if burn.first_tick() < tick <= burn.last_tick() {
      (near, far) = burn.eaten(tick)
      if near > 0 {
        paint_flame(pen, place_on(fuse, near), fuse.thickness(), tick)
      }

      if far > 0 {
        paint_flame(pen, place_on(fuse, fuse.fuel - far), fuse.thickness(), tick)
      }
    }

    // The lines that a bridge joins already throw sparks from both of its ends.
    if fuse.is_bridge { continue }
    paint_spark(pen, Vector.of(fuse.from), seconds_in(tick - burn.from_tick), 2 * i)
    paint_spark(pen, Vector.of(fuse.to), seconds_in(tick - burn.to_tick), 2 * i + 1)
  }

  for i, flare in show.flares {
    if age_of(flare, tick) is some(age) { paint_flare(pen, Vector.of(flare.place), age, i) }
  }

  pen.global_composite_operation = :source_over
}

fn paint_flame(pen: CanvasRenderingContext2D, place: Vector, thickness: F64, tick: Int) {
  flicker = (seconds_in(tick) * 23.0 + place.x * 0.11 + place.y * 0.07).sin()
  size = 6.0 + thickness * 0.6 + flicker
  glow(pen, place, 50.0 + size * 4.0, "255 110 20", 0.32)
  paint_tongue(pen, place, size, flicker, "rgb(255 100 15 / 0.8)")
  paint_tongue(pen, place, size * 0.6, flicker, "rgb(255 215 120 / 0.9)")
}

fn paint_tongue(pen: CanvasRenderingContext2D, base: Vector, size: F64, lean: F64, color: Str) {
  (x, y) = (base.x, base.y + size * 0.7)
  pen.fill_style = color
  pen.begin_path()
  pen.move_to(x, y)
  pen.bezier_curve_to(
    x - size * 1.9,
    y - size * 0.4,
    x - size * 0.3,
    y - size * 2.4,
    x + lean * size * 0.5,
    y - size * 3.6,
  )
  pen.bezier_curve_to(x + size * 0.3, y - size * 2.4, x + size * 1.9, y - size * 0.4, x, y)
  pen.fill()
}

fn paint_spark(pen: CanvasRenderingContext2D, origin: Vector, age: F64, seed: Int) {
  if not (0.0 < age < spark_seconds) { return }
  life = 1.0 - age / (spark_seconds * (0.3 + 0.7 * noise(seed, 5)))
  if life <= 0.0 { return }
  throw = Vector.at_angle(noise(seed, 6) * tau) * (15.0 + 55.0 * noise(seed, 7))
  path = [age * 0.85, age].map(time => flight(origin, throw, -45.0, time))
  streak(pen, path, 0.8 + 1.4 * life, spark_color(life))
}

// Air slows a spark until it has gone as far as `throw`, and meanwhile it falls or rises.
fn flight(origin: Vector, throw: Vector, fall: F64, age: F64) -> Vector {
  origin + throw * (1.0 - (-3.0 * age).exp()) + Vector { x: 0.0, y: fall * age * age }
}

fn spark_color(life: F64) -> Text {
  "hsl({(12.0 + 38.0 * life).round()} 100% {(50.0 + 25.0 * life).round()}% / {min(life * 2.0, 1.0).to_fixed(2)})"
}

// How many seconds the spot has been flaring for. It's none before the flare, and once that's over.
pub fn age_of(flare: Flare, tick: Int) -> F64? {
  age = seconds_in(tick - try flare.tick)
  if 0.0 < age < flare_seconds { age } else { none }
}

fn paint_flare(pen: CanvasRenderingContext2D, place: Vector, age: F64, spot: Int) {
  fade = 1.0 - age / flare_seconds
  glow(pen, place, 280.0, "255 130 40", 0.4 * fade.powi(3))
  glow(pen, place, 70.0, "255 240 200", fade * fade)
  ring(
    pen,
    place,
    190.0 * (1.0 - fade.powi(5)),
    2.0,
    "rgb(255 220 160 / {(0.6 * fade.powi(8)).to_fixed(3)})",
  )
  for ray in 0..80 {
    seed = spot * 100 + ray
    life = 1.0 - age / (flare_seconds * (0.45 + 0.55 * noise(seed, 8)))
    if life <= 0.0 { continue }
    throw = Vector.at_angle(noise(seed, 9) * tau) * (40.0 + 150.0 * noise(seed, 10))
    path = [max(age - 0.16, 0.0), max(age - 0.08, 0.0), age].map(
      time => flight(place, throw, 28.0, time)
    )
    streak(pen, path, 0.6 + 1.6 * life, spark_color(life))
    disc(pen, path[2], 2.4 * life, "#fff3d0")
  }
}
