// The shows that have been kept. Each has a key of its own, so that tabs can't undo each other's
// work.
import page
import storage
import widgets/dialog
import ./rules/keepsake { Keepsake }
import ./rules/kept { Kept, last_kept_first, next_turn }
import ./studio

// Unlike `:local`, this area outlasts a crash of the browser.
const area = page.StorageArea.unsent
const prefix = "show/"

pub var contents = read_contents()

live other_tabs = storage.watch(prefix, on.outside_change: refresh())

pub fn read_contents() -> List<Kept> {
  last_kept_first(Storage.keys(area).filter_map(key => read_kept(try key.strip_prefix(prefix))))
}

fn read_kept(name: Str) -> Kept? { Kept.from_saved(name, try Storage.get(area, prefix + name)) }

pub type Keeping = done | declined | no_room

pub fn keep(keepsake: Keepsake) -> Keeping {
  if not await may_change(keepsake.name, "Replace") { return :declined }
  kept = Kept { turn: next_turn(read_contents()), keepsake }
  if write(keepsake.name, kept.to_saved()) { :done } else { :no_room }
}

pub fn remove(name: Str) {
  if await may_change(name, "Remove") { _ = write(name, none) }
}

// It goes by what's stored, which this tab may not have heard of. A yes only counts for the show
// that was there when the question was asked.
fn may_change(name: Str, verb: Str) -> Bool {
  var detail = "The show that's on the shelf will be lost."
  loop {
    asked_about = read_kept(name) else return true
    if not await dialog.confirm("{verb} “{name}”?", detail, accept: verb, is_destructive: true) {
      return false
    }

    if read_kept(name) == asked_about { return true }
    detail = "Another tab has just kept a show by this name. It will be lost."
  }
}

fn write(name: Str, text: Str?) -> Bool {
  is_written = Storage.set(area, prefix + name, text)
  refresh(is_removal: is_written and text is none)
  is_written
}

// The shelf and the floor share the browser's room, so any tab's change to the shelf may make some.
fn refresh(is_removal: Bool = false) {
  before = replace(edit @contents, read_contents())
  if is_removal {
    studio.save(:removed_here)
  } else if @contents != before {
    studio.save(:shelf_changed)
  }
}
