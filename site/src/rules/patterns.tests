import ./show { Show }
import ./weave { weave }

test "every pattern burns completely, with all of its spots in time" (pattern: Pattern) {
  sketch = pattern.sketch()
  planned = Show(weave(sketch.strokes), sketch.start, sketch.spots, true)
  expect planned.fuses.all(fuse => fuse.burn is not none)
  expect planned.flares.all(flare => planned.timing(flare) == :in_time)
}
