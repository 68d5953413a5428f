expect trimmed("  Corner ") == "Corner"
expect trimmed("\u{3000}two  words\u{a0}\t") == "two  words"

test "a name with nothing to see is blank" {
  expect refusal_of(trimmed(each("", "   ", "\u{3000}\u{a0}", "\u{200b} \u{200d}", "\u{1}")))
    == "Give it a name."
}

test "a name has up to 40 characters, as a reader counts them" {
  character = each("a", "ë", "e\u{308}", "語", "कि", "🎂", "👍🏽", "🇳🇴")
  expect is_name(character) and is_name(character.repeat(40))
  expect refusal_of(character.repeat(41)) == "A name has at most 40 characters."
}

test "a letter can't carry endless accents" {
  expect is_name("ab" + "\u{308}".repeat(159))
  expect refusal_of("abc" + "\u{308}".repeat(159)) == "A name has at most 40 characters."
}

test "text that Keep couldn't have taken is no name" {
  expect not is_name(each("", " a", "a ", "a\nb", "a\rb"))
}

test "whatever is typed gives a name or a refusal" (typed: Text) {
  expect is_name(trimmed(typed)) == (refusal_of(trimmed(typed)) is none)
}
