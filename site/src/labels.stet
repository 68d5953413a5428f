// What each spot's label says, and where it goes. Sizes here are in the labels' own pixels, each of
// which is `pixel` of the floor's units.
import ./paint/brush { Vector }
import ./rules/point { floor_width }
import ./rules/show { Show, Timing }

// Labels keep their size on the page, so that they can be read on a phone, until it's very narrow.
pub fn pixel_for(shown_width: Int) -> F64 { min(F64(floor_width) / F64(shown_width), 2.6) }

// All that's within `radius` of a level line, which runs for `half` to each side of the center.
pub data Pill { center: Vector, half: F64, radius: F64 }

pub data Label { text: Text, pill: Pill }

table warning_for(timing: Timing) -> Str {
  :in_time   => ""
  :early(_)  => " early"
  :late(_)   => " late"
  :unreached => " unlit"
}

pub fn labels_for(show: Show, pixel: F64) -> List<Label> {
  List.filled_by(show.flares.size, i => {
    text = "{i + 1}{warning_for(show.timing(show.flares[i]))}"
    spot = Vector.of(show.flares[i].place) / pixel
    Label { text, pill: home_of(text, spot, F64(floor_width) / pixel) }
  })
}

// A label goes above its spot, unless that would put it off the floor.
fn home_of(text: Str, spot: Vector, width: F64) -> Pill {
  half = F64(text.size - 1) * 3.2 + 0.05
  margin = half + 12.0
  center = Vector {
    x: spot.x.clamp(margin, width - margin),
    y: spot.y + if spot.y < 36.0 { 23.0 } else { -23.0 },
  }

  Pill { center, half, radius: 9.5 }
}
