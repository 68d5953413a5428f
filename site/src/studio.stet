// The person's own floor, with its history and its tuning switch.
import storage
import extra/undo { History }
import widgets/toasts
import ./rules/keepsake { Keepsake }
import ./rules/outcome { Outcome }
import ./rules/patterns { Pattern }
import ./rules/sketch { Sketch }
import ./shelf

const storage_key = "sketch"

live saved = storage.slot(
  storage_key,
  Pattern.cake.sketch(),
  from_text: Sketch.from_saved,
  on.outside_change: follow_other_tab(),
)

pub var sketch: Sketch = @saved.value
pub var history = History<Sketch>.new(max_steps: 100)
pub var is_tuned = true

// After a failed save, `change` fails too if another tab has saved a floor since.
fn save(spares_newer: Bool = false) {
  shown = copy @sketch
  if spares_newer { @saved.change(it => it = copy shown) } else { @saved.set(shown) }
}

task save_each_change {
  restart on @sketch

  if @sketch != @saved.value { save() }
}

// The shelf and the floor share the browser's room, so any tab's change to the shelf may make some.
task save_if_there_is_room {
  restart on shelf.shows

  if @saved.has_failed { save(spares_newer: true) }
}

// Room was made in this very tab, so its floor is the one that the person wants.
pub fn save_again() {
  if @saved.has_failed { save() }
}

// Tabs share one floor. Another tab's change is a step like any other, so Undo takes it back.
fn follow_other_tab() { change_to(@saved.value) }

// What a change would replace, even if this tab hasn't heard of it: the floor, and the one that's
// stored. They differ if this tab couldn't save.
pub fn read_floors() -> List<Sketch> {
  @saved.read_again()
  [@sketch, Sketch.from_saved(Storage.get(:local, storage_key) else "") else @sketch]
}

pub fn change_to(next: Sketch) {
  if next != @sketch { @history.record(@sketch) }
  @sketch = next
}

pub fn apply(outcome: Outcome) {
  match outcome {
    :changed(next) => change_to(next)
    :refused(reason) => toasts.show(reason)
  }
}

pub fn open(show: Keepsake) {
  change_to(show.sketch)
  @is_tuned = show.is_tuned
}

pub fn step_back() { @history.undo(edit @sketch) }
pub fn step_forward() { @history.redo(edit @sketch) }
pub fn set_tuned(is_on: Bool) { @is_tuned = is_on }
