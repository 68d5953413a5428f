// When a person would lose a drawing by having their floor replaced.
import ./kept { Kept }
import ./patterns { Pattern }
import ./sketch { Sketch }

// Whether any of these floors has a drawing that's nowhere else, once `next` has taken their place.
pub fn is_at_risk(floors: [Sketch], next: Sketch, shelf: [Kept]) -> Bool {
  floors.any(floor => {
    not floor.strokes.is_empty()
      and floor != next
      and shelf.all(kept => kept.keepsake.sketch != floor)
      and Pattern.all.all(pattern => pattern.sketch() != floor)
  })
}
