// What's on the screen, which is a visit's show or else the person's own floor, and how it burns.
import ./rules/show { Show }
import ./rules/sketch { Sketch }
import ./rules/weave { weave }
import ./studio
import ./visit

pub live sketch: Sketch = visit.keepsake?.sketch else studio.sketch
pub live is_tuned = visit.keepsake?.is_tuned else studio.is_tuned

live network = weave(@sketch.strokes)
pub live planned = Show(@network, @sketch.start, @sketch.spots, @is_tuned)

pub fn set_tuned(is_on: Bool) {
  if visit.is_on { visit.set_tuned(is_on) } else { studio.set_tuned(is_on) }
}
