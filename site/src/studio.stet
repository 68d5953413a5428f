// The sketch that's on the floor, and the show that follows from it.
import ./rules/patterns { Pattern }
import ./rules/show { Show }
import ./rules/weave { weave }

pub var sketch = Pattern.cake.sketch()

live network = weave(@sketch.strokes)
pub live planned = Show(@network, @sketch.start, @sketch.spots, true)
