// The sketch that's on the floor, its history, and the show that follows from it.
import extra/undo { History }
import ./rules/patterns { Pattern }
import ./rules/show { Show }
import ./rules/sketch { Sketch }
import ./rules/weave { weave }

pub var sketch = Pattern.cake.sketch()
pub var history = History<Sketch>.new(max_steps: 100)
pub var is_tuned = true

live network = weave(@sketch.strokes)
pub live planned = Show(@network, @sketch.start, @sketch.spots, @is_tuned)

pub fn change_to(next: Sketch) {
  if next != @sketch { @history.record(@sketch) }
  @sketch = next
}

pub fn step_back() { @history.undo(edit @sketch) }
pub fn step_forward() { @history.redo(edit @sketch) }
pub fn set_tuned(is_on: Bool) { @is_tuned = is_on }
