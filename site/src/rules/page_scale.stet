// Rings and labels keep their size on the page, so that they can be read on a phone, until it's
// very narrow. So they're measured in pixels of their own, and not in the floor's units.
import ./point { floor_width }

// How many of the floor's units there are to one of those pixels, if it's shown this wide.
pub fn pixel_for(shown_width: Int) -> F64 { min(F64(floor_width) / F64(shown_width), 2.6) }

// A spot's ring is painted at this radius, in a line this wide.
pub const ring_radius = 8.0
pub const ring_width = 1.5

// A press that's this close is inside the ring, and labels keep out of it.
pub const ring_outer_radius = ring_radius + ring_width / 2.0
