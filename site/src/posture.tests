import ./rules/helpers { at, line }
import ./rules/patterns { Pattern }

// A slow model. Whether all of it is on the floor at rest, and clear of the kindling from its neck
// back, with this much to spare.
fn has_room(sketch: Sketch, heading: F64, spare: F64) -> Bool {
  nose = sketch.start else panic("there's no salamander")
  kindling = segments_of(sketch.strokes).filter(it => it.from.is_within(200, nose))
  limbs_at(0.0).all(limb => List.filled_by(9, i => F64(i) / 8.0).all(share => {
    own = limb.from + (limb.to - limb.from) * share
    x = F64(nose.x) + own.x * heading.cos() - own.y * heading.sin()
    y = F64(nose.y) + own.x * heading.sin() + own.y * heading.cos()
    radius = limb.width / 2.0 + spare
    radius <= x <= 1200.0 - radius
      and radius <= y <= 800.0 - radius
      and (own.x > -22.0 or kindling.all(it => gap_between(it, x, y) >= radius))
  }))
}

fn gap_between(segment: Segment, x: F64, y: F64) -> F64 {
  (dx, dy) = (F64(segment.to.x - segment.from.x), F64(segment.to.y - segment.from.y))
  (px, py) = (x - F64(segment.from.x), y - F64(segment.from.y))
  share = ((px * dx + py * dy) / (dx * dx + dy * dy)).clamp(0.0, 1.0)
  (px - share * dx).hypot(py - share * dy) - F64(segment.thickness) / 2.0
}

test "at 120 from the left wall, it's on the floor and clear of a line that runs right" {
  sketch = Sketch { strokes: [line([(120, 600), (900, 600)])], start: at(120, 600) }
  expect has_room(sketch, heading_on(sketch), 1.0)
}

test "on the three pictures, it faces right" (pattern: Pattern) {
  expect heading_on(pattern.sketch()) == 0.0
}

test "it turns off its line and away from the walls, wherever it's put" {
  (x, y) = (each(20, 120, 600, 1180), each(20, 600, 780))
  end = each((0, 0), (900, 600), (1200, 800))
  sketch = Sketch { strokes: [line([(x, y), end], 9)], start: at(x, y) }
  if headings.any(heading => has_room(sketch, heading, 3.0)) {
    expect has_room(sketch, heading_on(sketch), 0.0)
  } else {
    expect x is 20 | 1180 and y is 20 | 780
  }
}

// Its front feet are too far apart to fit between the wall and the line.
test "with its nose on the left wall, it still keeps its body off its line" {
  heading = heading_on(Sketch { strokes: [line([(0, 400), (900, 400)])], start: at(0, 400) })
  expect 130.0 <= heading.abs() * 360.0 / tau <= 145.0
}

test "where there's no room, it keeps to the floor" {
  mesh = List.filled_by(16, i => line([(0, 20 * i), (300, 20 * i)]))
  heading = heading_on(Sketch { strokes: mesh, start: at(40, 40) })
  expect has_room(Sketch { start: at(40, 40) }, heading, 0.0)
}

type Near = Int where 0 <= it <= 30

test "among any lines, it's on the floor and clear of them if there's room" (
  start: (Near, Near),
  ends: List<(Near, Near, Near, Near)>,
) {
  set_time_limit(120s)
  nose = (12 * start.0, 12 * start.1)
  others =
    ends[..min(ends.size, 4)].map(((a, b, c, d)) => line([(12 * a, 12 * b), (12 * c, 12 * d)]))
  sketch = Sketch { strokes: [line([nose, (400, 300)])] + others, start: at(nose.0, nose.1) }
  expect has_room(sketch, heading_on(sketch), 0.0)
    or not headings.any(heading => has_room(sketch, heading, 3.0))
}

test "however it wriggles, it's within the sizes that the search for kindling goes by" {
  for patch in List.filled_by(63, i => F64(i) / 10.0).flat_map(patches_at) {
    expect patch.radius <= F64(largest_radius)

    // A segment is up to 15 long and 16 thick.
    expect patch.center.x.hypot(patch.center.y) + patch.radius + 23.0 <= F64(search_radius)
  }
}
