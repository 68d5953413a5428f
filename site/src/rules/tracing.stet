// What it means for a network to be true to a drawing.
import ./point { Point }
import ./segment { Segment }

// A pen that went over the stretches in order would draw each segment once, from end to end.
pub spec fn retraces(stretches: [Segment], drawn: [Segment]) -> Bool {
  decreases 2 * (stretches.size + drawn.size)

  last = drawn.last() else return stretches.is_empty()
  retraces_to(stretches, drawn[..drawn.size - 1], last, last.to)
}

// The pen has drawn the earlier segments, and this one as far as `tip`. It keeps to the segment and
// its thickness, and never turns back.
pub spec fn retraces_to(
  stretches: [Segment],
  earlier: [Segment],
  segment: Segment,
  tip: Point,
) -> Bool {
  decreases 2 * (stretches.size + earlier.size) + 1

  if tip == segment.from { return retraces(stretches, earlier) }
  last = stretches.last() else return false
  last.to == tip
    and last.thickness == segment.thickness
    and segment.passes_through(tip)
    and last.from.distance_squared(segment.from) <= tip.distance_squared(segment.from)
    and retraces_to(stretches[..stretches.size - 1], earlier, segment, last.from)
}
