import ./helpers { at, corner, line, named, sweeps, wide_sweeps }
import ./patterns { Pattern }
import ./stroke { Stroke, Thickness }

const damaged = Welcome.refused("This link is damaged.")

fn corner_link() -> Text { link_to(named("Corner", corner(), is_tuned: false)) }

// People have links like these. Add to them if the format changes, and never edit them.
test "links that were made by the first version open" {
  expect welcome_for(
    "v1-168-faloalo{"ka".repeat(10)}{"uk".repeat(40)}-_"
      + "hN8w2130YWhoRkNvcm5lcgCCi634shksARjIogKLrfiyGSwBGSwBGbwCGMg-3013908453"
  ) == :visit(named("Corner", corner(), is_tuned: false))
  strokes = [line([(0, 0), (10, 7)], 3), line([(1200, 800), (1190, 791)], 9)]
  expect welcome_for("v1-51-daaaaaaur-jbuebeuab-_hN8w2130YWhoSVpvw6sg8J-OggHgYA-1276990731")
    == :visit(named("Zoë 🎂", Sketch { strokes }))
}

fn is_plain(c: u8) -> Bool { c is 'a'..='z' | 'A'..='Z' | '0'..='9' | '-' | '_' }

test "a picture's link is plain and short, under the largest name too" (pattern: Pattern) {
  keepsake = named(each("A", "Zoë <b>7</b> 🎂", "🇳🇴".repeat(40)), pattern.sketch())
  link = link_to(keepsake)
  expect link.size < 3000 and link.bytes.all(is_plain)
  expect welcome_for(link) == :visit(keepsake)
}

test "a long line, and lines from corner to corner, come back point for point" {
  sweeping = [line(wide_sweeps())]
  crossed = [line([(0, 0), (1200, 800)], 3), line([(0, 800), (1200, 0)], 9)]
  for sketch in [Sketch { strokes: sweeping }, Sketch { strokes: crossed }] {
    keepsake = named("Lines", sketch)
    expect welcome_for(link_to(keepsake)) == :visit(keepsake)
  }
}

test "any sound show comes back, and no other does" (
  name: Text,
  is_tuned: Bool,
  lines: List<(Thickness, Point, Point)>,
  has_start: Bool,
) {
  strokes = lines.map(((thickness, from, to)) => Stroke.through(thickness, [from, to]))
  start = if has_start { strokes.last()?.tip() } else { none }
  spots = strokes.first_items(8).map(stroke => stroke.points[0])
  keepsake = named(name, Sketch { strokes, start, spots }, is_tuned: is_tuned)
  expect link_to(keepsake).bytes.all(is_plain)
  expect keepsake_in(link_to(keepsake)) == if keepsake.is_sound() { some(keepsake) } else { none }
}

test "a link that's cut anywhere, or has any one character changed, is damaged" {
  link = corner_link()
  others = List.filled_by(128, c => "{Char(u8(c))}") + ["é", "🎂", ""]
  for i in 0..link.size {
    expect welcome_for(link[..i]) == damaged
    for other in others.filter(it => it != link[i..i + 1]) {
      expect welcome_for("{link[..i]}{other}{link[i + 1..]}") == damaged
    }
  }
}

test "a well-formed link that breaks a rule of the floor or of names is damaged" {
  eight = List.filled_by(8, i => at(310 + 10 * i, 200))
  expect welcome_for(link_to(named("Eight", Sketch { ..corner(), spots: eight }))) is :visit(_)
  for sketch in [
    Sketch { ..corner(), spots: eight + [at(700, 200)] },
    Sketch { ..corner(), spots: [at(500, 500)] },
    Sketch { ..corner(), spots: [at(700, 200), at(700, 200)] },
    Sketch { ..corner(), start: at(500, 500) },
    Sketch { strokes: [line([(5, 5)])] },
    Sketch {},
  ] {
    expect welcome_for(link_to(named("Corner", sketch))) == damaged
  }

  for name in ["", " ", " Corner", "a".repeat(41), "two\nlines"] {
    expect welcome_for(link_to(named(name, corner()))) == damaged
  }
}

test "a link with thousands of spots is refused without comparing them" {
  stroke = line(List.filled_by(801, i => (1200 * (i % 2), i)))
  spots = Set.of(stroke.points).keys()
  expect welcome_for(link_to(named("Spots", Sketch { strokes: [stroke], spots }))) == damaged
}

test "a well-formed link with 900 sweeps has too much kindling" {
  expect welcome_for(link_to(named("Knot", Sketch { strokes: [line(sweeps(900))] })))
    == :refused("This link has too much kindling.")
}

test "whatever is under a good seal, reading it doesn't panic" (letters: Text, rest: List<u8>) {
  for lines in [letters, "faaaaaaul-"] {
    _ = welcome_for(version + sealed("{lines}_{codec.base64_url(rest)}"))
  }
}
