// The part of a link after its "#". Links that were sent have to go on opening, so a new format
// needs a new version, and a reader beside this one.
//
// After the version comes a sealed text, which is the lines, a "_", and the rest in base64.
import bytes { Bytes }
import codec
import ./keepsake { Keepsake }
import ./letters { spell, strokes_in }
import ./load { is_too_much }
import ./point { Point }
import ./seal { sealed, unsealed }
import ./sketch { Sketch }

const version = "v1-"

data Rest is Bytes { name: Text, is_tuned: Bool, start: Point?, spots: List<Point> }

pub fn link_to(show: Keepsake) -> Text {
  claim every c in result.bytes { c is 'a'..='z' | 'A'..='Z' | '0'..='9' | '-' | '_' }

  Keepsake { name, sketch, is_tuned } = show
  rest = bytes.encode(Rest { name, is_tuned, start: sketch.start, spots: sketch.spots })
  version + sealed("{spell(sketch.strokes)}_{codec.base64_with(rest, codec.base64_url_safe)}")
}

// It's none if the link is damaged.
pub fn show_in(link: Str) -> Keepsake? {
  claim if result is some(show) { show.is_sound() }

  (letters, base64) = (try unsealed(try link.strip_prefix(version))).cut('_')
  rest = try bytes.try_decode<Rest>(try codec.from_base64_exact(try base64, codec.base64_url_safe))
  sketch = Sketch { strokes: try strokes_in(letters), start: rest.start, spots: rest.spots }
  show = Keepsake { name: rest.name, sketch, is_tuned: rest.is_tuned }
  if show.is_sound() { show } else { none }
}

pub proof fn comes_back_exactly(show: Keepsake) {
  claim if show.is_sound() { show_in(link_to(show)) == show }
}

pub type Welcome = visit(Keepsake) | refused(Text)

pub fn welcome_for(link: Str) -> Welcome {
  claim match result {
    :visit(show) =>
      show_in(link) == show and show.is_sound() and not is_too_much(show.sketch.strokes)
    :refused(_) => if show_in(link) is some(show) { is_too_much(show.sketch.strokes) }
  }

  show = show_in(link) else return :refused("This link is damaged.")
  if is_too_much(show.sketch.strokes) { return :refused("This link has too much kindling.") }
  :visit(show)
}
