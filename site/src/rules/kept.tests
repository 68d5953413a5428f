import ./helpers { corner, line, named }
import ./sketch { Sketch }

// People have shelves like this. Add to it if the format changes, and never edit it.
test "a show that was kept by the first version reads back" {
  saved = "71-12_v1-51-daaaaaaur-jbuebeuab-_hN8w2130YWhoSVpvw6sg8J-OggHgYA-1276990731-3645918066"
  strokes = [line([(0, 0), (10, 7)], 3), line([(1200, 800), (1190, 791)], 9)]
  expect Kept.from_saved("Zoë 🎂", saved)
    == Kept { turn: 12, keepsake: named("Zoë 🎂", Sketch { strokes }) }
}

test "a kept show that's changed anywhere, or is under another name, is damaged" {
  kept = Kept { turn: 12, keepsake: named("Corner", corner()) }
  saved = kept.to_saved()
  expect Kept.from_saved("Corner", saved) == kept and Kept.from_saved("corner", saved) is none
  for i in 0..saved.size {
    other = if saved[i] == '1' { "2" } else { "1" }
    expect Kept.from_saved("Corner", "{saved[..i]}{other}{saved[i + 1..]}") is none
    expect Kept.from_saved("Corner", saved[..i]) is none
  }
}
