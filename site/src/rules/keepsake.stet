// A show as it's kept or sent, which the code calls a keepsake. How it burns is worked out from
// this, and only that is called a `Show`.
import ./name { is_name }
import ./sketch { Sketch }

pub data Keepsake { name: Text, sketch: Sketch, is_tuned: Bool }

// Whether Keep could have made it, but for the limit on kindling.
pub fn Keepsake.is_sound(self) -> Bool {
  is_name(@name) and not @sketch.strokes.is_empty() and @sketch.is_tidy()
}
