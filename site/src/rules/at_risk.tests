import ./helpers { at, corner, line, named }
import ./stroke { Stroke }

fn shelf_of(sketches: [Sketch], is_tuned: Bool = true) -> List<Kept> {
  sketches.map(sketch => Kept { turn: 1, keepsake: named("Any", sketch, is_tuned: is_tuned) })
}

// Each differs from the sketch in just one way.
fn near_misses(sketch: Sketch) -> List<Sketch> {
  [
    Sketch { ..sketch, strokes: sketch.strokes + [line([(5, 5), (6, 5)])] },
    Sketch { ..sketch, strokes: sketch.strokes.map(it => Stroke.through(9, it.points)) },
    Sketch { ..sketch, start: none },
    Sketch { ..sketch, start: sketch.spots[0] },
    Sketch { ..sketch, spots: sketch.spots[1..] },
    Sketch { ..sketch, spots: sketch.spots.reversed() },
  ]
}

test "a drawing is safe if it's a picture, kept or the visited one, and a near miss isn't" {
  other = Sketch { strokes: [line([(0, 0), (50, 0)])], start: at(0, 0) }
  (safe, next, shelf) = each(
    (Pattern.cake.sketch(), other, shelf_of([])),
    (Pattern.wheat.sketch(), other, shelf_of([])),
    (Pattern.tart.sketch(), other, shelf_of([])),
    (corner(), other, shelf_of([other, corner()])),
    (corner(), other, shelf_of([corner(), other], is_tuned: false)),
    (corner(), corner(), shelf_of([other])),
  )
  expect not is_at_risk([safe, Sketch {}], next, shelf)
  expect near_misses(safe).all(floor => is_at_risk([safe, floor], next, shelf))
}
