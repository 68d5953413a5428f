// Pictures to start from.
import math { pi, tau }
import ./point { Point }
import ./sketch { Sketch }
import ./stroke { Stroke }

pub table Pattern | title: Str {
  cake            | "Birthday cake"
  wheat           | "Sheaf of wheat"
  tart            | "Rosette tart"
}

pub fn Pattern.sketch(self) -> Sketch {
  match self {
    :cake => cake()
    :wheat => wheat()
    :tart => tart()
  }
}

fn at(x: F64, y: F64) -> Point { Point.nearest(x, y) }
fn line(corners: [Point]) -> Stroke { Stroke.through(5, corners) }

// The path that `place` traces as its argument goes from 0 to 1.
fn curve(steps: Size, place: fn(F64) -> Point) -> Stroke {
  line(List.filled_by(steps + 1, step => place(F64(step) / F64(steps))))
}

fn polar(center: Point, radius: F64, angle: F64) -> Point {
  at(F64(center.x) + radius * angle.cos(), F64(center.y) + radius * angle.sin())
}

// A pointed oval, which serves as a flame, a grain or a petal.
fn leaf(base: Point, length: F64, angle: F64) -> List<Stroke> {
  steps = (length / 10.0).to_int_clamped(6, 40)
  [-0.9, 0.9].map(flare => curve(steps, t => polar(base, length * t, angle + flare * (1.0 - t))))
}

fn cake() -> Sketch {
  var sketch = Sketch { start: at(210.0, 680.0) }
  sketch.strokes = [
    line([at(210.0, 680.0), at(260.0, 710.0), at(980.0, 710.0), at(1030.0, 680.0)]),
    line([at(310.0, 710.0), at(310.0, 530.0), at(930.0, 530.0), at(930.0, 710.0)]),
    line([at(400.0, 530.0), at(400.0, 370.0), at(840.0, 370.0), at(840.0, 530.0)]),
    curve(84, t => at(310.0 + 620.0 * t, 570.0 + 55.0 * (t * 6.0 * pi).sin().abs())),
    curve(60, t => at(400.0 + 440.0 * t, 405.0 + 45.0 * (t * 5.0 * pi).sin().abs())),
  ]
  for (x, top) in [(460.0, 280.0), (540.0, 250.0), (620.0, 220.0), (700.0, 250.0), (780.0, 280.0)] {
    sketch.strokes.push(line([at(x, 370.0), at(x, top)]))
    sketch.strokes.append(leaf(at(x, top), 80.0, -pi / 2.0))
    sketch.spots.push(at(x, top - 80.0))
  }

  sketch
}

fn wheat() -> Sketch {
  knot = at(600.0, 590.0)
  var sketch = Sketch { start: at(170.0, 680.0) }
  sketch.strokes.push(
    curve(50, t => at(170.0 + 430.0 * t, 680.0 - 90.0 * t + 30.0 * (t * tau).sin()))
  )
  for (lean, height) in [
    (-0.95, 200.0), (-0.48, 270.0), (0.0, 320.0), (0.48, 270.0), (0.95, 200.0),
  ] {
    angle = lean - pi / 2.0
    top = polar(knot, height + 110.0, angle)
    sketch.strokes.push(line([polar(knot, -150.0, lean / 2.0 - pi / 2.0), knot, top]))
    for rise in [0.0, 45.0, 90.0] {
      for side in [-0.7, 0.7] {
        sketch.strokes.append(leaf(polar(knot, height + rise, angle), 62.0, angle + side))
      }
    }

    sketch.strokes.append(leaf(top, 70.0, angle))
    sketch.spots.push(polar(top, 70.0, angle))
  }

  sketch
}

fn tart() -> Sketch {
  center = at(620.0, 400.0)
  var sketch = Sketch { start: at(170.0, 400.0) }
  sketch.strokes = [
    line([at(170.0, 400.0), at(320.0, 400.0)]),
    curve(240, t => polar(center, 335.0 + 12.0 * (t * 24.0 * tau).cos(), t * tau)),
    curve(180, t => polar(center, 300.0, t * tau)),
    curve(70, t => polar(center, 110.0, t * tau)),
    line([at(320.0, 400.0), at(510.0, 400.0)]),
    line([at(730.0, 400.0), at(920.0, 400.0)]),
  ]
  for petal in 0..6 {
    angle = (F64(petal) + 0.5) * tau / 6.0
    sketch.strokes.append(leaf(center, 250.0, angle))
    sketch.spots.push(polar(center, 250.0, angle))
  }

  sketch
}
