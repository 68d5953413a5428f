// What Mirror adds to a sketch.
import ./gesture { Outcome }
import ./load { is_too_much, too_much_kindling }
import ./sketch { Sketch, max_spots }
import ./stroke { Stroke }

pub fn mirror(before: Sketch) -> Outcome {
  copies = copies_of(before.strokes)
  twins = before.spots.map(spot => spot.reflected()).filter(twin => not before.spots.has(twin))
  if copies.is_empty() and twins.is_empty() { return :refused("Both sides already match.") }

  after = Sketch { ..before, strokes: before.strokes + copies, spots: before.spots + twins }
  if after.spots.size > max_spots {
    return :refused(
      "A finale has at most {max_spots} spots. Mirror would make {after.spots.size}, so remove some first."
    )
  }

  if not copies.is_empty() and is_too_much(after.strokes) { return :refused(too_much_kindling) }
  :changed(after)
}

// A floor may have thousands of lines, which is too many to compare in pairs.
fn copies_of(strokes: [Stroke]) -> List<Stroke> {
  drawn = Set.of(strokes)
  strokes
    .map(stroke => stroke.reflected())
    .filter(image => not drawn.has(image) and not drawn.has(image.reversed()))
}
