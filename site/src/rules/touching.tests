// The rules about lines that touch, tried on generated drawings. The geometry here is a slow model
// that shares nothing with the weaver's.
import random
import ./helpers { arrival, at, line }
import ./point { Point }
import ./press { snap }
import ./show { Show }
import ./sketch { Sketch }
import ./stroke { Stroke, Thickness }
import ./weave { weave }

// A place that isn't rounded.
data Place { x: F64, y: F64 }

fn place_of(point: Point) -> Place { Place { x: F64(point.x), y: F64(point.y) } }
fn apart(a: Place, b: Place) -> F64 { (a.x - b.x).hypot(a.y - b.y) }

// A straight piece of a line.
data Piece { from: Place, to: Place, thickness: Int }

fn pieces_of(strokes: [Stroke]) -> List<Piece> {
  strokes.flat_map(stroke => List.filled_by(stroke.points.size - 1, i => Piece {
    from: place_of(stroke.points[i]),
    to: place_of(stroke.points[i + 1]),
    thickness: stroke.thickness,
  }))
}

fn Piece.place_at(self, share: F64) -> Place {
  Place { x: @from.x + (@to.x - @from.x) * share, y: @from.y + (@to.y - @from.y) * share }
}

fn Piece.distance_to(self, place: Place) -> F64 {
  (across, down) = (@to.x - @from.x, @to.y - @from.y)
  progress = (place.x - @from.x) * across + (place.y - @from.y) * down
  apart(place, @place_at((progress / (across * across + down * down)).clamp(0.0, 1.0)))
}

// Whether lines whose middles are this far apart have edges within 2, give or take a float's error.
fn is_touch(distance: F64, thickness: Int, other_thickness: Int) -> Bool {
  distance - F64(thickness + other_thickness) / 2.0 <= 2.000_000_001
}

// Pieces are closest at an end of one, unless they cross, and then the places between find it.
fn Piece.touches(self, other: Piece) -> Bool {
  [0.0, 0.25, 0.5, 0.75, 1.0].any(
    share => is_touch(
      min(@distance_to(other.place_at(share)), other.distance_to(@place_at(share))),
      @thickness,
      other.thickness,
    )
  )
}

type Offset = Int where -20 <= it <= 20

test "at any slant, a line lights another just if their edges are within 2" (
  rise: Offset,
  thickness: Thickness,
  other_thickness: Thickness,
) {
  slope = line([(100, 100), (120, 100 + rise)], thickness: thickness)
  for x in 94..=126 {
    highest = 101 + rise * (x - 100).clamp(0, 20) / 20
    for y in highest..highest + 28 {
      hanger = line([(x, y), (x - rise, y + 20)], thickness: other_thickness)
      touches = pieces_of([slope]).any(a => pieces_of([hanger]).any(b => a.touches(b)))
      expect (arrival([slope, hanger], at(100, 100), at(x, y)) is not none) == touches
    }
  }
}

// A tooth of a comb, whose point is `spacing` on from the last one, and `lift` above the table.
type Spacing = Int where 1 <= it <= 40
type Lift = Int where -7 <= it <= 7
type Height = Int where 30 <= it <= 200
data Tooth { spacing: Spacing, lift: Lift, height: Height, is_new_stroke: Bool }

test "a flame and each tooth that it touches catch within 0.1 s" (teeth: [Tooth; 5]) {
  var strokes: List<Stroke> = [line([(600, 600), (100, 600), (100, 300)])]
  var points = List<Point>(), x = 200
  for tooth in teeth {
    if tooth.is_new_stroke { strokes.push(Stroke(5, strokes[strokes.size - 1].tip())) }
    edit stroke = strokes[strokes.size - 1]
    stroke.extend_to(at(x + tooth.spacing / 2, 600 - tooth.height))
    x += tooth.spacing
    stroke.extend_to(at(x, 600 - tooth.lift))
    points.push(stroke.tip())
  }

  for start in points + [at(100, 600), at(600, 600)] {
    burned = burn(strokes, start)
    for point in points {
      on_tooth = tick_at(burned, place_of(point)) else panic("the comb is unlit")
      on_table = tick_at(burned, place_of(at(point.x, 600))) else panic("the table is unlit")
      expect (on_tooth - on_table).abs() <= 1000.0 + F64(600 - point.y).abs() * 50.0
    }
  }
}

// A stretch that the fire reaches, with the ticks at which its ends catch, and how many ticks each
// unit of it takes to burn.
data Burned { piece: Piece, from_tick: Int, to_tick: Int, pace: F64 }

// The show that the page would play. It's as drawn, unless there are spots to tune it for.
fn burn(strokes: [Stroke], start: Point, spots: [Point] = []) -> List<Burned> {
  show = Show(weave(strokes), start, spots, true)
  show.fuses.filter_map(fuse => Burned {
    piece: Piece {
      from: place_of(fuse.from),
      to: place_of(fuse.to),
      thickness: fuse.drawn_fuel / fuse.length,
    },
    from_tick: try fuse.burn?.from_tick,
    to_tick: try fuse.burn?.to_tick,
    pace: 10.0 * F64(fuse.fuel) / F64(fuse.length),
  })
}

// Joints are at whole numbers, so a stretch may be this far from the line that it's part of.
const rounding = 0.71

fn tick_at(burned: [Burned], place: Place) -> F64? {
  ticks = burned.filter(it => it.piece.distance_to(place) <= rounding).map(it => {
    min(
      F64(it.from_tick) + it.pace * apart(it.piece.from, place),
      F64(it.to_tick) + it.pace * apart(it.piece.to, place),
    )
  })

  ticks.min()
}

// A few strokes in a narrow strip, where they often touch, run side by side and double back.
fn doodle(seed: u64, thicknesses: [Thickness]) -> List<Stroke> {
  var rng = random.new(seed)
  (width, height, lean) = (10 + rng.below(80), 20 + rng.below(220), rng.below(11))
  var strokes = List<Stroke>()
  for _ in 0..=rng.below(3) {
    corners = List.filled_by(2 + rng.below(6), _ => {
      y = rng.below(height)
      (rng.below(width) + y * lean / 10, y)
    })

    strokes.push(line(corners, thickness: thicknesses[rng.below(thicknesses.size)]))
  }

  strokes.filter(stroke => stroke.points.size > 1)
}

// README.md promises that no line trails another by more than it takes to burn this many units.
const most_trailing = 80

// The thickest line "there" is the thickest within this many units.
const nearby = 40.0

fn expect_little_trailing(strokes: [Stroke], burned: [Burned]) {
  samples = pieces_of(strokes).flat_map(piece => [0.0, 0.25, 0.5, 0.75, 1.0].map(share => {
    place = piece.place_at(share)
    (place, piece.thickness, tick_at(burned, place))
  }))

  for (place, thickness, tick) in samples {
    lit = tick else continue
    paces = burned.filter(it => it.piece.distance_to(place) <= nearby).map(it => it.pace)
    limit = F64(most_trailing) * (paces.max() else panic("the place is on a burned stretch"))
    for (other_place, other_thickness, other_tick) in samples {
      if is_touch(apart(place, other_place), thickness, other_thickness) {
        expect other_tick is some(caught) and caught <= lit + limit
      }
    }
  }
}

test "wherever lines touch, one catches soon after the other" (
  seed: u64,
  thicknesses: [Thickness; 2],
  start: u8,
) {
  strokes = doodle(seed, thicknesses)
  points = strokes.flat_map(stroke => stroke.points)
  if points.is_empty() { return }
  burned = burn(strokes, points[Int(start) % points.size])
  expect not burned.is_empty()
  expect_little_trailing(strokes, burned)
}

test "that still holds once the tuner has changed the lines" (
  seed: u64,
  thicknesses: [Thickness; 2],
) {
  strokes = doodle(seed, thicknesses)
  points = strokes.flat_map(stroke => stroke.points)
  if points.is_empty() { return }
  var rng = random.new(seed +% 1)
  marked = List.filled_by(3 + rng.below(7), _ => points[rng.below(points.size)])
  burned = burn(strokes, marked[0], spots: marked[1..])
  expect not burned.is_empty()
  expect_little_trailing(strokes, burned)
}

// One arm is eight times as long as the other, so the short one is thickened all that it can be.
test "twigs that are thickened all the way trail by at most 1.28 s" {
  strokes = [
    line([(100, 20), (100, 600), (1200, 600)]),
    line([(100, 20), (310, 20)]),
    line([(110, 26), (310, 26)]),
  ]
  burned = burn(strokes, at(100, 20), spots: [at(310, 20), at(1200, 600)])
  expect tick_at(burned, place_of(at(310, 20))) == 33_600.0
  for x in 110..=310 {
    upper = tick_at(burned, place_of(at(x, 20))) else panic("the upper twig is unlit")
    lower = tick_at(burned, place_of(at(x, 26))) else panic("the lower twig is unlit")
    expect (upper - lower).abs() <= 12_800.0
  }
}

test "lines that the tuner thickens until they overlap still don't light each other" {
  strokes = [
    line([(100, 20), (100, 600), (1200, 600)]),
    line([(100, 20), (310, 20)]),
    line([(150, 28), (310, 28)]),
  ]
  burned = burn(strokes, at(100, 20), spots: [at(310, 20), at(1200, 600)])
  expect tick_at(burned, place_of(at(310, 20))) == 33_600.0
  expect tick_at(burned, place_of(at(310, 28))) is none
}

test "fire only runs along a line, or across to one that touches it" (
  seed: u64,
  thicknesses: [Thickness; 2],
) {
  strokes = doodle(seed, thicknesses)
  pieces = pieces_of(strokes)
  network = weave(strokes)
  pieces_under = network.joints.map(
    joint => pieces.filter(piece => piece.distance_to(place_of(joint)) <= rounding)
  )
  for stretch in network.stretches {
    expect pieces_under[stretch.from].any(a => pieces_under[stretch.to].any(b => a.touches(b)))
  }
}

test "lifting the pen along the way changes nothing" (seed: u64, thicknesses: [Thickness; 2]) {
  strokes = doodle(seed, thicknesses)
  dashes = strokes.flat_map(
    stroke => List.filled_by(
      stroke.points.size - 1,
      i => Stroke.through(stroke.thickness, stroke.points[i..i + 2]),
    )
  )
  expect weave(dashes) == weave(strokes)
}

test "a press on a line snaps to that part of it, or to a line that touches it there" (
  seed: u64,
  thicknesses: [Thickness; 2],
) {
  sketch = Sketch { strokes: doodle(seed, thicknesses) }
  pieces = pieces_of(sketch.strokes)
  var rng = random.new(seed +% 1)
  for pressed in pieces {
    middle = pressed.place_at(rng.float())
    width = F64(pressed.thickness)
    place =
      Point.nearest(middle.x + (rng.float() - 0.5) * width, middle.y + (rng.float() - 0.5) * width)
    if pressed.distance_to(place_of(place)) > width / 2.0 { continue }
    landed = place_of(snap(sketch, place, 20) else panic("the press is on a line"))
    expect pieces.any(it => (it.from == landed or it.to == landed) and it.touches(pressed))
  }
}
