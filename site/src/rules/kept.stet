// A show on the shelf. It's stored by itself, as its link and its turn under one seal, so that any
// damage is noticed and harms no other show.
import ./keepsake { Keepsake }
import ./link { comes_back_exactly, link_to, keepsake_in }
import ./seal { seal_opens, sealed, unsealed }

// Of two shows, the one with the higher turn was kept later. No clock is trusted for that.
pub data Kept { turn: Int, keepsake: Keepsake }

pub fn Kept.to_saved(self) -> Text {
  claim if @keepsake.is_sound() { Kept.from_saved(@keepsake.name, result) == self }

  link = link_to(@keepsake)
  text = "{@turn}_{link}"
  proof comes_back_exactly(@keepsake)
  proof seal_opens(text)
  sealed(text)
}

// It's none if the text is damaged, or isn't that of the show with this name.
pub fn Kept.from_saved(name: Str, text: Str) -> Kept? {
  (turn, link) = (try unsealed(text)).cut('_')
  kept = Kept { turn: try turn.to_int(), keepsake: try keepsake_in(try link) }
  if kept.keepsake.name == name { kept } else { none }
}

pub fn last_kept_first(shelf: [Kept]) -> List<Kept> {
  claim is_permutation(result, shelf)
  claim every i in 1..result.size { result[i - 1].turn >= result[i].turn }

  shelf.sorted_by(kept => -kept.turn)
}

pub fn next_turn(shelf: [Kept]) -> Int {
  claim every kept in shelf { kept.turn < result }

  (shelf.map(kept => kept.turn).max() else 0) + 1
}
