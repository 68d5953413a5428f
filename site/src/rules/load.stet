// How much kindling a floor has. Lines take far longer to join where they're crowded, so length
// alone won't do, and each part counts by how much lies around it.
import ./segment { Segment, segments_of }
import ./stroke { Stroke, longest_step }

// README.md has the time that the slowest such floor takes to open.
const most_load = 40_000_000

pub const too_much_kindling = "That's too much kindling. Erase some first."

pub fn is_too_much(strokes: [Stroke]) -> Bool { load_of(strokes) > most_load }

// The floor is ruled into squares this wide, and a segment belongs to the one that it ends in.
const square_size = 10

// The kindling in each square, times all that's in it and the eight around it, added up.
fn load_of(strokes: [Stroke]) -> Int {
  var amounts = Map<(Int, Int), Int>()
  for segment in segments_of(strokes) {
    square = (segment.to.x / square_size, segment.to.y / square_size)
    amounts.get_or_insert(square, 0) += amount_in(segment)
  }

  var load = 0
  for square, amount in amounts {
    for across in -1..=1 {
      for down in -1..=1 {
        load += amount * (amounts.get((square.0 + across, square.1 + down)) else 0)
      }
    }
  }

  load
}

// It's the segment's length, but a short one is as much work to join as a full step.
fn amount_in(segment: Segment) -> Int {
  segment.from.distance(segment.to).round().to_int_clamped(low: longest_step)
}
