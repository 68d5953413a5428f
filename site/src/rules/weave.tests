import random
import ./gesture { Gesture }
import ./helpers { arrival, at, line }
import ./press { Tolerance }
import ./sketch { Sketch }

const base = line([(0, 100), (200, 100)])

test "fire turns the corner exactly where two lines cross" {
  expect arrival([base, line([(55, 3), (55, 203)])], at(0, 100), at(55, 3)) == (55 + 97) * 50
}

test "fire takes the short cut where a line crosses itself" {
  knot = line([(0, 100), (200, 100), (200, 205), (105, 205), (105, 5)])
  expect arrival([knot], at(0, 100), at(105, 5)) == (105 + 95) * 50
}

test "lines are joined if their edges touch, and not across a gap" {
  expect arrival([base, line([(55, 107), (55, 207)])], at(0, 100), at(55, 207)) == (55 + 107) * 50
  expect arrival([base, line([(55, 108), (55, 208)])], at(0, 100), at(55, 208)) is none
}

test "a slanted line lights one whose edge is 1.6 away" {
  strokes = [line([(100, 100), (200, 110)]), line([(124, 109), (124, 200)])]
  expect arrival(strokes, at(100, 100), at(124, 200)) is not none
}

test "a slanted line doesn't light one whose edge is 2.5 away" {
  strokes = [
    line([(100, 100), (200, 180)], thickness: 3),
    line([(120, 123), (120, 200)], thickness: 3),
  ]
  expect arrival(strokes, at(100, 100), at(120, 200)) is none
}

test "a line that overlaps another's end carries the fire on" {
  expect arrival([base, line([(155, 100), (305, 100)])], at(0, 100), at(305, 100)) == 305 * 50
}

test "crossing adds no kindling, and loses none" {
  expect weave([base, line([(55, 3), (55, 203)])]).stretches.sum(it => it.length) == 4000
}

test "only the step between two lines that touch is a bridge" {
  stretches = weave([base, line([(55, 107), (55, 207)])]).stretches
  expect stretches.filter(it => it.is_bridge).map(it => it.length) == [70]
}

type Near = Int where 0 <= it <= 120

test "the grid finds every contact that trying all pairs does" (
  ends: List<(Near, Near, Near, Near)>,
) {
  segments = segments_of(
    ends[..min(ends.size, 8)].map(((a, b, c, d)) => line([(a, b), (c, d)], thickness: 16))
  )
  var count = 0
  for second in 0..segments.size {
    for first in 0..second {
      if segments[first].touches(segments[second]) { count += 1 }
    }
  }

  expect contacts_between(segments).size == count
}

test "a line from side to side always lights one from top to bottom" (
  a: Near,
  b: Near,
  c: Near,
  d: Near,
) {
  strokes = [line([(0, a), (120, b)], thickness: 2), line([(c, 0), (d, 120)], thickness: 2)]
  expect arrival(strokes, at(0, a), at(d, 120)) is not none
}

const table_top = line([(100, 600), (900, 600)])
const candle = line([(400, 597), (400, 300), (420, 300), (420, 597)])

// When a point catches, to the nearest hundredth of a second.
fn hundredths(strokes: [Stroke], point: Point, start: Point = at(100, 600)) -> Int? {
  arrival(strokes, start, point).map(tick => (tick + 50) / 100)
}

test "a flame lights both feet of a narrow candle" {
  expect hundredths([table_top, candle], at(400, 597)) == 152
  expect hundredths([table_top, candle], at(420, 597)) == 162
}

test "a flame from the other side lights both feet too" {
  expect hundredths([table_top, candle], at(420, 597), start: at(900, 600)) == 242
  expect hundredths([table_top, candle], at(400, 597), start: at(900, 600)) == 252
}

test "a foot that touches is lit, though the other foot crosses" {
  sunk = line([(400, 597), (400, 300), (420, 300), (420, 620)])
  expect hundredths([table_top, sunk], at(400, 597)) == 152
}

test "a flame lights both ends of a petal" {
  petal = line([(400, 597), (300, 400), (410, 300), (520, 400), (420, 597)])
  expect hundredths([table_top, petal], at(420, 597)) == 162
}

test "a stroke lights itself at each place that it touches" {
  whole = line([(100, 600), (900, 600), (900, 500), (400, 500), (400, 597), (380, 400), (380, 597)])
  expect hundredths([whole], at(380, 597)) == 142
  expect hundredths([whole], at(400, 597)) == 152
}

test "a stroke lights itself at the end of a small curl" {
  curl = line([(100, 600), (410, 600), (410, 590), (400, 590), (400, 596)])
  expect hundredths([curl], at(400, 596)) == 152
}

test "a foot that stops clear of the table catches from above" {
  raised = line([(400, 597), (400, 300), (420, 300), (420, 590)])
  expect hundredths([table_top, raised], at(420, 590)) == 455
}

test "two twigs that run side by side burn along together" {
  strokes = [table_top, line([(200, 594), (800, 594)])]
  for x in 200..=800 by 10 {
    expect arrival(strokes, at(100, 600), at(x, 594)) == (x - 100 + 6) * 50
  }
}

// The page's work grows with the stretches. Here each line touches six others.
test "shading has fewer than two stretches for each segment" {
  shading = line(List.filled_by(60, i => (100 + (i + 1) / 2 % 2 * 300, 100 + i / 2 * 2)))
  expect weave([shading]).stretches.size < 2 * segments_of([shading]).size
}

// The page's wait grows with the contacts, and this many take it a second or two.
const most_contacts = 300_000

test "however a floor is scribbled on, drawing is refused before it has too many contacts" {
  set_time_limit(120s)
  (width, height) = each((12, 12), (40, 40), (1100, 10), (250, 250), (1200, 800))
  stride = each(9, 1200)
  var rng = random.new(1), sketch = Sketch {}, moves = 16, is_growing = true
  var x = 0, y = 0

  // The lines get longer until one is refused, and then shorter, to fill what room is left.
  while moves >= 16 {
    var gesture = Gesture.drawing(Stroke(9, at(600 - width / 2 + x, 400 - height / 2 + y)))
    for _ in 0..moves {
      (left, top) = (max(x - stride, 0), max(y - stride, 0))
      x = left + rng.below(min(x + stride, width) - left + 1)
      y = top + rng.below(min(y + stride, height) - top + 1)
      gesture = gesture.moved_to(at(600 - width / 2 + x, 400 - height / 2 + y))
    }

    if gesture.let_go(at(600 - width / 2 + x, 400 - height / 2 + y), sketch, Tolerance {
      reach: 20,
      ring: 10.0,
    }) is :changed(next) {
      sketch = next
      expect contacts_between(segments_of(sketch.strokes)).size <= most_contacts
    } else {
      is_growing = false
    }

    moves = if is_growing { moves * 2 } else { moves / 2 }
  }

  expect not sketch.strokes.is_empty()
}
