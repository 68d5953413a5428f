import json
import random
import ./helpers { at, line, sweeps, wide_sweeps }
import ./patterns { Pattern }

const tolerance = Tolerance { reach: 20, ring: 9.0 }

// The salamander and one spot are on the upper line, and the other spot is on the lower.
fn shelves() -> Sketch {
  Sketch {
    strokes: [line([(0, 100), (1000, 100)]), line([(0, 300), (1000, 300)])],
    start: at(0, 100),
    spots: [at(500, 100), at(500, 300)],
  }
}

// Drags through the places, and lets go at the last.
fn dragged(before: Sketch, press: Gesture, places: [Point]) -> Outcome {
  var gesture = press
  for place in places { gesture = gesture.moved_to(place) }
  gesture.let_go(places[places.size - 1], before, tolerance)
}

fn draw(before: Sketch, places: [Point]) -> Outcome {
  dragged(before, :drawing(Stroke(9, places[0])), places)
}

fn sweep(before: Sketch, places: [Point]) -> Outcome {
  dragged(before, :erasing([places[0]]), places)
}

fn mark(before: Sketch, place: Point) -> Outcome { dragged(before, :marking(place), [place]) }

fn with_spots(spots: List<Point>) -> Sketch { Sketch { ..shelves(), spots } }

test "a tap draws nothing, and nor does a tremor" {
  expect draw(shelves(), [at(50, 50)]) == :refused("Drag to draw a line.")
  expect draw(shelves(), [at(50, 50), at(53, 54), at(45, 50)]) == :refused("Drag to draw a line.")
}

test "a drag adds one line, without its tremors" {
  strokes = shelves().strokes + [line([(50, 50), (56, 50), (56, 90)], thickness: 9)]
  expect draw(shelves(), [at(50, 50), at(56, 50), at(58, 52), at(56, 90)])
    == :changed(Sketch { ..shelves(), strokes })
}

type Wobble = Int where 0 <= it <= 12

test "any drag that gets more than 5 from its start draws a line to where it's let go" (
  moves: List<(Wobble, Wobble)>,
  last: (Wobble, Wobble),
) {
  (start, end) = (at(6, 6), at(last.0, last.1))
  var gesture = Gesture.drawing(Stroke(9, start))
  for (x, y) in moves { gesture = gesture.moved_to(at(x, y)) }

  // The page may hear of no move to the place of the release.
  outcome = gesture.let_go(end, Sketch {}, tolerance)
  if (moves + [last]).all(((x, y)) => at(x, y).distance(start) <= 5.0) {
    expect outcome == :refused("Drag to draw a line.")
  } else {
    expect outcome is :changed(after)
      and after.strokes.map(it => (it.points[0], it.tip())) == [(start, end)]
  }
}

const too_much = Outcome.refused("That's too much kindling. Erase some first.")

fn lay(before: Sketch, corners: [(Int, Int)]) -> Outcome {
  path = line(corners)
  Gesture.drawing(path).let_go(path.tip(), before, tolerance)
}

test "a scribble of 900 sweeps is refused" {
  expect lay(Pattern.cake.sketch(), sweeps(900)) == too_much
}

test "as thirty lines, its first five are taken, but not all" {
  var sketch = Sketch {}
  for i in 0..30 {
    match lay(sketch, sweeps(900)[30 * i..30 * i + 31]) {
      :changed(next) => sketch = next
      refusal => { expect i >= 5 and refusal == too_much }
    }
  }

  expect sketch.strokes.size < 30
}

test "150 sweeps across the floor are taken" {
  corners = wide_sweeps()
  expect lay(Sketch {}, corners) == :changed(Sketch { strokes: [line(corners)] })
}

test "a floor that was saved with 900 sweeps is read whole, and can be marked and erased" {
  heavy = Sketch { strokes: [line(sweeps(900))] }
  expect Sketch.from_saved(json.encode(heavy)) == heavy
  expect lay(heavy, [(100, 100), (200, 100)]) == too_much
  expect mark(heavy, at(300, 200)) == :changed(Sketch { ..heavy, spots: [at(300, 200)] })
  expect sweep(heavy, [at(300, 200)]) == :changed(Sketch {})
  expect lay(Sketch {}, [(100, 100), (200, 100)]) is :changed(_)
}

test "the salamander goes to the line that's closest to where it's let go" {
  expect dragged(shelves(), :placing_start(at(0, 100)), [at(203, 290)])
    == :changed(Sketch { ..shelves(), start: at(200, 300) })
  expect dragged(shelves(), :placing_start(at(0, 100)), [at(200, 279)])
    == :refused("Put the salamander on a line.")
}

test "a spot is marked where it's let go, if a line is within reach" {
  expect dragged(shelves(), :marking(at(0, 0)), [at(200, 280)])
    == :changed(with_spots([at(500, 100), at(500, 300), at(200, 300)]))
  expect mark(shelves(), at(200, 279)) == :refused("Put the spot on a line.")
}

test "the salamander goes on the line that's pressed, though the end of another is close by" {
  strokes = [
    line([(100, 100), (200, 200)], thickness: 3),
    line([(160, 151), (300, 20)], thickness: 3),
  ]
  expect dragged(Sketch { strokes }, :placing_start(at(155, 155)), [at(155, 155)])
    == :changed(Sketch { strokes, start: at(150, 150) })
}

test "a spot that's pressed on the edge of a branch doesn't go to a straw beside it" {
  strokes = [
    line([(100, 100), (300, 100)], thickness: 9),
    line([(154, 109), (154, 300)], thickness: 3),
  ]
  expect mark(Sketch { strokes }, at(154, 104))
    == :changed(Sketch { strokes, spots: [at(150, 100)] })
}

test "pressing a spot removes just the closest one" {
  row = with_spots([at(500, 100), at(530, 100), at(560, 100)])
  expect mark(row, at(518, 100)) == :changed(with_spots([at(500, 100), at(560, 100)]))
  expect mark(row, at(480, 100)) == :changed(with_spots([at(530, 100), at(560, 100)]))
  expect mark(row, at(479, 100)) == :changed(with_spots(row.spots + [at(480, 100)]))
}

test "where two lines share a point, a press counts as on the one that it's closest to, or both" {
  (level, upright) = (line([(100, 100), (200, 100)]), line([(150, 50), (150, 150)]))
  sketch = Sketch { strokes: each([level, upright], [upright, level]), spots: [at(150, 110)] }
  expect mark(sketch, at(154, 100))
    == :changed(Sketch { ..sketch, spots: [at(150, 110), at(150, 100)] })
  expect mark(sketch, at(150, 100)) == :changed(Sketch { ..sketch, spots: [] })
}

test "a line that ends where it began has a way across that place" {
  tart = Pattern.tart.sketch()
  expect mark(Sketch { ..tart, spots: [at(730, 390)] }, at(730, 408))
    == :changed(Sketch { ..tart, spots: [] })
}

// Every whole place along a line that wanders across and down, by tens.
fn wander(edit rng: random.Rng, from: Point) -> List<Point> {
  var walk: List<Point> = [from]
  for _ in 0..1 + rng.below(8) {
    (across, down) = [(1, 0), (-1, 0), (0, 1), (0, -1)][rng.below(4)]
    for _ in 0..10 + 10 * rng.below(4) {
      tip = walk[walk.size - 1]
      walk.push(at(tip.x + across, tip.y + down))
    }
  }

  walk
}

// The fewest units along a walk to the spot, from where the walk is closest to the press.
fn units_along(walk: [Point], place: Point, spot: Point) -> Int? {
  closest = walk.map(it => it.distance_squared(place)).min()
  var ways = List<Int>()
  for from, foot in walk {
    for to, end in walk {
      if end != spot or foot.distance_squared(place) != closest { continue }
      ways.push((to - from).abs())
      if walk.first() == walk.last() { ways.push(walk.size - 1 - (to - from).abs()) }
    }
  }

  ways.min()
}

test "a press removes the spot that a slow model says, or else marks one" (
  seed: u32,
  is_phone: Bool,
) {
  (near, inside) = if is_phone { (59, 22.75) } else { (25, 12.15) }
  var rng = random.new(seed)

  // These two have no point in common, so a mark shows which line it's on.
  walks = [wander(edit rng, at(400, 400)), wander(edit rng, at(415, 405))]
  strokes = walks.map(walk => Stroke.through(5, walk.chunks(10).map(it => it[0])))
  points = strokes.flat_map(it => copy it.points)
  var sketch = Sketch { strokes }
  for _ in 0..30 {
    aim = points[rng.below(points.size)]
    place = at(aim.x + rng.below(31) - 15, aim.y + rng.below(31) - 15)
    marked = snap(sketch, place, near) else panic("the press is near a line")
    walk = walks[if strokes[0].points.has(marked) { 0 } else { 1 }]
    gone = sketch.spots
      .filter(it => it.distance(place) <= F64(near))
      .filter(
        it => it.distance(place) <= inside
          or units_along(walk, place, it) is some(way) and way <= near
      )
      .min_by(it => it.distance(place))

    outcome = Gesture.marking(place).let_go(place, sketch, Tolerance { reach: near, ring: inside })
    if gone is none and sketch.spots.size == 8 {
      expect outcome == :refused("A finale has at most 8 spots.")
      continue
    }

    sketch.spots = if gone is none {
      sketch.spots + [marked]
    } else {
      sketch.spots.filter(it => it != gone)
    }

    expect outcome == :changed(sketch)
  }
}

test "the eighth spot is taken and the ninth refused, but one can still be removed" {
  eight = List.filled_by(8, i => at(100 * i, 100))
  expect mark(with_spots(eight[..7]), eight[7]) == :changed(with_spots(eight))
  expect mark(with_spots(eight), at(900, 100)) == :refused("A finale has at most 8 spots.")
  expect mark(with_spots(eight), eight[0]) == :changed(with_spots(eight[1..]))
}

test "the eraser takes each line that it passes, with what stood on it" {
  lower = Sketch { strokes: [shelves().strokes[1]], spots: [at(500, 300)] }
  expect sweep(shelves(), [at(200, 110)]) == :changed(lower)
  expect sweep(shelves(), [at(200, 111)]) == :changed(shelves())
  expect sweep(shelves(), [at(205, 5), at(205, 395)]) == :changed(Sketch {})
}

type Near = Int where 0 <= it <= 120

test "the eraser never slips between a line's points" (a: Near, b: Near, c: Near, d: Near) {
  sketch = Sketch { strokes: [line([(0, a), (120, b)])] }
  expect sweep(sketch, [at(c, 0), at(d, 120)]) == :changed(Sketch {})
}

// `let_go` is proved to keep a sketch tidy, so these are all the sketches that it has to start
// from.
test "the bare floor and the pictures are tidy" (pattern: Pattern) {
  expect Sketch {}.is_tidy() and pattern.sketch().is_tidy()
}
