// What Mirror adds to a sketch.
import ./load { is_too_much, too_much_kindling }
import ./outcome { Outcome }
import ./point { Point }
import ./sketch { Sketch, max_spots }
import ./stroke { Stroke }

part lemmas/mirror

const already_match = "Both sides already match."

pub fn mirror(before: Sketch) -> Outcome {
  // Nothing that was there is moved, changed or removed.
  claim if result is :changed(after) {
    after.strokes.starts_with(before.strokes)
      and after.spots.starts_with(before.spots)
      and after.start == before.start
  }

  // Each new line is the exact reflection of an old one.
  claim if result is :changed(after) {
    every added in after.strokes[before.strokes.size..] {
      any mine in before.strokes { is_reflection(added, mine) }
    }
  }

  // The floor can still be saved, and new lines never take it past the limit.
  claim if before.is_tidy() and result is :changed(after) { after.is_tidy() }
  claim if result is :changed(after) and after.strokes != before.strokes {
    not is_too_much(after.strokes)
  }

  // It adds all that's missing, unless that's nothing or would pass a limit.
  spec lines = before.strokes + copies_of(before.strokes)
  spec spots = before.spots + twins_of(before.spots)
  claim match result {
    :changed(after) => after != before and after.strokes == lines and after.spots == spots
    :refused(reason) => if lines == before.strokes and spots == before.spots {
      reason == already_match
    } else {
      spots.size > max_spots or (lines != before.strokes and is_too_much(lines))
    }
  }

  (copies, twins) = (copies_of(before.strokes), twins_of(before.spots))
  if copies.is_empty() and twins.is_empty() { return :refused(already_match) }

  after = Sketch { ..before, strokes: before.strokes + copies, spots: before.spots + twins }
  if after.spots.size > max_spots {
    return :refused(
      "A finale has at most {max_spots} spots. Mirror would make {after.spots.size}, so remove some first."
    )
  }

  if not copies.is_empty() and is_too_much(after.strokes) { return :refused(too_much_kindling) }
  proof stays_tidy(before, after)
  :changed(after)
}

fn copies_of(strokes: [Stroke]) -> List<Stroke> {
  claim every image in result {
    any mine in strokes { is_reflection(image, mine) }
  }

  claim every image in result {
    every other in strokes { not is_same_line(other, image) }
  }

  claim every mine in strokes { is_reflection(mine.reflected(), mine) }
  claim every mine in strokes {
    result.has(mine.reflected()) or (any other in strokes { is_same_line(other, mine.reflected()) })
  }

  // A floor may have thousands of lines, which is too many to compare in pairs.
  drawn = Set.of(strokes)
  strokes
    .map(stroke => stroke.reflected())
    .filter(image => not drawn.has(image) and not drawn.has(image.reversed()))
}

fn twins_of(spots: [Point]) -> List<Point> {
  claim every place: Point {
    result.has(place) == (not spots.has(place) and (any spot in spots { faces(place, spot) }))
  }

  spots.map(spot => spot.reflected()).filter(twin => not spots.has(twin))
}

spec fn faces(a: Point, b: Point) -> Bool { a.x + b.x == 1200 and a.y == b.y }

spec fn is_reflection(image: Stroke, line: Stroke) -> Bool {
  image.thickness == line.thickness
    and image.points.size == line.points.size
    and (every i in 0..line.points.size { faces(image.points[i], line.points[i]) })
}

spec fn is_same_line(a: Stroke, b: Stroke) -> Bool {
  a.thickness == b.thickness and (a.points == b.points or a.points == b.points.reversed())
}
