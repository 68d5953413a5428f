// A show on the shelf. It's stored by itself, as its link and its turn under one seal, so that any
// damage is noticed and harms no other show.
import ./keepsake { Keepsake }
import ./link { link_to, show_in }
import ./seal { sealed, unsealed }

// Of two shows, the one with the higher turn was kept later. No clock is trusted for that.
pub data Kept { turn: Int, show: Keepsake }

pub fn Kept.to_saved(self) -> Text { sealed("{@turn}_{link_to(@show)}") }

// It's none if the text is damaged, or isn't that of the show with this name.
pub fn Kept.from_saved(name: Str, text: Str) -> Kept? {
  (turn, link) = (try unsealed(text)).cut('_')
  kept = Kept { turn: try turn.to_int(), show: try show_in(try link) }
  if kept.show.name == name { kept } else { none }
}

pub fn last_kept_first(shelf: [Kept]) -> List<Kept> { shelf.sorted_by(kept => -kept.turn) }

pub fn next_turn(shelf: [Kept]) -> Int { (shelf.map(kept => kept.turn).max() else 0) + 1 }
