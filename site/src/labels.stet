// Gives each spot a label with its number and its verdict. labels/layout.stet finds their places.
import ./labels/layout { Label, are_all_clear, at_home, best_arrangement }
import ./rules/point { floor_height, floor_width }
import ./rules/show { Show, Timing }
import ./vector { Vector }

table warning_for(timing: Timing) -> Str {
  :in_time   => ""
  :early(_)  => " early"
  :late(_)   => " late"
  :unreached => " unlit"
}

// It doesn't depend on the moment, so labels don't shift while the show plays. They're measured in
// their own pixels, each of which is `pixel` of the floor's units.
pub fn labels_for(show: Show, pixel: F64) -> List<Label> {
  // Each spot has a label, with its number and its verdict.
  claim result.size == show.flares.size
  claim every i, flare in show.flares {
    identical(result[i].spot, Vector.of(flare.place) / pixel)
      and result[i].text == match show.timing(flare) {
        :in_time => "{i + 1}"
        :early(_) => "{i + 1} early"
        :late(_) => "{i + 1} late"
        :unreached => "{i + 1} unlit"
      }
  }

  claim are_all_clear(result, Vector { x: F64(floor_width), y: F64(floor_height) } / pixel)

  floor = Vector { x: F64(floor_width), y: F64(floor_height) } / pixel
  homes = List.filled_by(show.flares.size, i => {
    text = "{i + 1}{warning_for(show.timing(show.flares[i]))}"
    at_home(text, Vector.of(show.flares[i].place) / pixel, floor)
  })

  best_arrangement(homes, floor)
}
