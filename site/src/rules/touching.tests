// The rules about lines that touch, tried on generated drawings. The geometry here is a slow model
// that shares nothing with the weaver's.
import ./helpers { arrival, at, line }
import ./point { Point }
import ./stroke { Stroke, Thickness }

// A place that isn't rounded.
data Place { x: F64, y: F64 }

fn place_of(point: Point) -> Place { Place { x: F64(point.x), y: F64(point.y) } }
fn apart(a: Place, b: Place) -> F64 { (a.x - b.x).hypot(a.y - b.y) }

// A straight piece of a line.
data Piece { from: Place, to: Place, thickness: Int }

fn pieces_of(strokes: [Stroke]) -> List<Piece> {
  strokes.flat_map(stroke => List.filled_by(stroke.points.size - 1, i => Piece {
    from: place_of(stroke.points[i]),
    to: place_of(stroke.points[i + 1]),
    thickness: stroke.thickness,
  }))
}

fn Piece.place_at(self, share: F64) -> Place {
  Place { x: @from.x + (@to.x - @from.x) * share, y: @from.y + (@to.y - @from.y) * share }
}

fn Piece.distance_to(self, place: Place) -> F64 {
  (across, down) = (@to.x - @from.x, @to.y - @from.y)
  progress = (place.x - @from.x) * across + (place.y - @from.y) * down
  apart(place, @place_at((progress / (across * across + down * down)).clamp(0.0, 1.0)))
}

// Whether lines whose middles are this far apart have edges within 2, give or take a float's error.
fn is_touch(distance: F64, thickness: Int, other_thickness: Int) -> Bool {
  distance - F64(thickness + other_thickness) / 2.0 <= 2.000_000_001
}

// Pieces are closest at an end of one, unless they cross, and then the places between find it.
fn Piece.touches(self, other: Piece) -> Bool {
  [0.0, 0.25, 0.5, 0.75, 1.0].any(
    share => is_touch(
      min(@distance_to(other.place_at(share)), other.distance_to(@place_at(share))),
      @thickness,
      other.thickness,
    )
  )
}

type Offset = Int where -20 <= it <= 20

test "at any slant, a line lights another just if their edges are within 2" (
  rise: Offset,
  thickness: Thickness,
  other_thickness: Thickness,
) {
  slope = line([(100, 100), (120, 100 + rise)], thickness: thickness)
  for x in 94..=126 {
    highest = 101 + rise * (x - 100).clamp(0, 20) / 20
    for y in highest..highest + 28 {
      hanger = line([(x, y), (x - rise, y + 20)], thickness: other_thickness)
      touches = pieces_of([slope]).any(a => pieces_of([hanger]).any(b => a.touches(b)))
      expect (arrival([slope, hanger], at(100, 100), at(x, y)) is not none) == touches
    }
  }
}
