// What a show may be called.
import unicode

const most_characters = 40
const too_long = "A name has at most {most_characters} characters."

// A character can have any number of accents, so its size needs a limit of its own. This one keeps
// the pictures' links under 3,000 characters, whatever they're called.
const most_bytes = 320

// It's text that `refusal_of` has nothing against, with nothing left to trim.
pub fn is_name(text: Str) -> Bool { trimmed(text) == text and refusal_of(text) is none }

// As in a field, line breaks are dropped.
pub fn trimmed(typed: Str) -> Text { unicode.trim(typed.replace("\n", "").replace("\r", "")) }

// Why this trimmed text won't do, if it won't.
pub fn refusal_of(name: Str) -> Str? {
  if unicode.trim_where(name, is_unseen).is_empty() { return "Give it a name." }
  if name.size > most_bytes or unicode.grapheme_count(name) > most_characters { return too_long }

  none
}

fn is_unseen(c: Char) -> Bool {
  c.is_space() or unicode.is_default_ignorable(c) or c is '\u{0}'..='\u{1f}' | '\u{7f}'..='\u{9f}'
}
