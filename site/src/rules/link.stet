// The part of a link after its "#". Links that were sent have to go on opening, so a new format
// needs a new version, and a reader beside this one.
//
// After the version comes a sealed text, which is the lines, a "_", and the rest in base64.
import bytes { Bytes }
import codec
import ./keepsake { Keepsake }
import ./letters { spell, strokes_in }
import ./load { is_too_much }
import ./point { Point }
import ./seal { sealed, unsealed }
import ./sketch { Sketch }

const version = "v1-"

data Rest is Bytes { name: Text, is_tuned: Bool, start: Point?, spots: List<Point> }

pub fn link_to(keepsake: Keepsake) -> Text {
  claim every c in result.bytes { c is 'a'..='z' | 'A'..='Z' | '0'..='9' | '-' | '_' }

  Keepsake { name, sketch, is_tuned } = keepsake
  rest = bytes.encode(Rest { name, is_tuned, start: sketch.start, spots: sketch.spots })
  version + sealed("{spell(sketch.strokes)}_{codec.base64_with(rest, codec.base64_url_safe)}")
}

// It's none if the link is damaged.
pub fn keepsake_in(link: Str) -> Keepsake? {
  claim if result is some(keepsake) { keepsake.is_sound() }

  (letters, base64) = (try unsealed(try link.strip_prefix(version))).cut('_')
  rest = try bytes.try_decode<Rest>(try codec.from_base64_exact(try base64, codec.base64_url_safe))
  sketch = Sketch { strokes: try strokes_in(letters), start: rest.start, spots: rest.spots }
  keepsake = Keepsake { name: rest.name, sketch, is_tuned: rest.is_tuned }
  if keepsake.is_sound() { keepsake } else { none }
}

pub proof fn comes_back_exactly(keepsake: Keepsake) {
  claim if keepsake.is_sound() { keepsake_in(link_to(keepsake)) == keepsake }
}

pub type Welcome = visit(Keepsake) | refused(Text)

pub fn welcome_for(link: Str) -> Welcome {
  claim match result {
    :visit(keepsake) => keepsake_in(link) == keepsake
      and keepsake.is_sound()
      and not is_too_much(keepsake.sketch.strokes)
    :refused(_) => if keepsake_in(link) is some(keepsake) { is_too_much(keepsake.sketch.strokes) }
  }

  keepsake = keepsake_in(link) else return :refused("This link is damaged.")
  if is_too_much(keepsake.sketch.strokes) { return :refused("This link has too much kindling.") }
  :visit(keepsake)
}
