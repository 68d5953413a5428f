// Whole presses are tested as gestures, in gesture.tests.
import ./helpers { at, line }

const cross = Sketch { strokes: [line([(0, 100), (200, 100)]), line([(100, 0), (100, 200)])] }

expect snap(cross, at(42, 110), 20) == at(40, 100)
expect snap(cross, at(42, 130), 20) is none

expect Tolerance(1200.0) == Tolerance { reach: 20, ring: 8.75 }
expect Tolerance(600.0) == Tolerance { reach: 36, ring: 17.5 }
expect Tolerance(1200.0).resized(600.0) == Tolerance { reach: 20, ring: 17.5 }

test "a press removes a spot on the point that it would mark, though that's far along the line" {
  // The press is closest to the way out, but its closest point is on the way back.
  strokes = [line([(100, 100), (200, 100), (205, 106), (105, 106)], thickness: 9)]
  (sketch, place) = (Sketch { strokes, spots: [at(115, 106)] }, at(115, 102))
  expect snap(sketch, place, 20) == at(115, 106) and not leads_to(sketch, at(115, 106), place, 20)
  expect toggle_spot(sketch, place, Tolerance { reach: 20, ring: 0.0 })
    == :changed(Sketch { strokes })
}
