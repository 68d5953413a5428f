// A seal shows whether text has been damaged. Its size gives away any cut, and its checksum any one
// changed character. Links that were sent have to go on opening, so this can't change.
import crc

pub fn sealed(text: Str) -> Text { "{text.size}-{text}-{crc.crc32(0, text)}" }

pub fn unsealed(whole: Str) -> Str? {
  (text, _) = (try whole.cut('-').1).cut_last('-')
  if sealed(text) == whole { text } else { none }
}

pub proof fn seal_opens(text: Str) { claim unsealed(sealed(text)) == text }

pub proof fn seal_shows_a_cut(text: Str, part: Str) {
  claim if sealed(text).starts_with(part) and part != sealed(text) { unsealed(part) is none }
}

expect sealed("123456789") == "9-123456789-3421780262"

test "what's sealed comes back, unless it's cut short" (text: Text) {
  whole = sealed(text)
  expect unsealed(whole) == text
  for size in 0..whole.size { expect unsealed(whole.first_bytes(size)) is none }
}
