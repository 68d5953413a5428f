// The person's own floor, with its history and its tuning switch.
import storage
import extra/undo { History }
import widgets/toasts
import ./rules/keepsake { Keepsake }
import ./rules/outcome { Outcome }
import ./rules/patterns { Pattern }
import ./rules/sketch { Sketch }

const storage_key = "sketch"

live saved = storage.slot(
  storage_key,
  Pattern.cake.sketch(),
  from_text: Sketch.from_saved,
  on.outside_change: follow_other_tab(),
)

pub var sketch: Sketch = @saved.value
pub var history = History<Sketch>.new(max_steps: 100)
pub var is_tuned = true

// Tabs share one stored floor, and each follows what the others save. But once a save has failed,
// this tab keeps its own floor until it has saved that. These are all the times when it tries.
pub type SaveCause =
  // This tab's floor wins over whatever is stored.
  | floor_changed
  // So it does here, since the person has made room with that floor on the screen.
  | removed_here
  // Any other change to the shelf, in any tab. A floor that another tab has saved since this one's
  // last change or Remove wins, so that a forgotten tab can't replace the floor that's in use.
  | shelf_changed

pub fn save(cause: SaveCause) {
  match cause {
    :floor_changed => if @sketch != @saved.value { @saved.set(@sketch) }
    :removed_here => if @saved.has_failed { @saved.set(@sketch) }
    :shelf_changed => if @saved.has_failed {
      // After a failed save, `@saved.change` fails too if another tab has saved since.
      shown = copy @sketch
      @saved.change(it => it = copy shown)
    }
  }
}

task save_each_change {
  restart on @sketch

  save(:floor_changed)
}

// Another tab's change is a step like any other, so Undo takes it back.
fn follow_other_tab() { change_to(@saved.value) }

// What opening a show would replace: this tab's floor, and the one that's stored.
pub fn read_floors() -> List<Sketch> {
  // This follows a save that the tab hasn't heard of, so that Undo can bring that floor back.
  @saved.read_again()

  // If this tab couldn't save, `@saved` holds its floor still, and only storage has another tab's.
  stored = Sketch.from_saved(Storage.get(:local, storage_key) else "")
  [@sketch, stored else @sketch]
}

pub fn change_to(next: Sketch) {
  if next != @sketch { @history.record(@sketch) }
  @sketch = next
}

pub fn apply(outcome: Outcome) {
  match outcome {
    :changed(next) => change_to(next)
    :refused(reason) => toasts.show(reason)
  }
}

pub fn open(keepsake: Keepsake) {
  change_to(keepsake.sketch)
  @is_tuned = keepsake.is_tuned
}

pub fn step_back() { @history.undo(edit @sketch) }
pub fn step_forward() { @history.redo(edit @sketch) }
pub fn set_tuned(is_on: Bool) { @is_tuned = is_on }
