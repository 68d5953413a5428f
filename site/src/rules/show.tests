import ./helpers { at, line }
import ./weave { weave }

// From a corner, one arm is 100 long and the other 400. The third line touches neither.
fn corner_show(spots: [Point], is_tuned: Bool = true, start: Point? = at(0, 0)) -> Show {
  strokes = [line([(0, 100), (0, 0), (400, 0)], thickness: 6), line([(0, 300), (50, 300)])]
  Show(weave(strokes), start, spots, is_tuned)
}

fn timings(show: Show) -> List<Timing> { show.flares.map(flare => show.timing(flare)) }

test "tuning brings the two arms into time, and leaves the island out" {
  spots = [at(0, 100), at(400, 0), at(50, 300)]
  show = corner_show(spots)
  expect timings(show) == [:in_time, :in_time, :unreached]
  expect show.flares.map(flare => flare.drawn_tick) == [some(6000), some(24_000), none]
  expect show.finale == 12_000 and show.last_tick() == 12_000
  expect show.fuses.all(fuse => (fuse.burn is none) == (fuse.from.y == 300))
  expect timings(corner_show(spots, is_tuned: false)) == [:early(18_000), :in_time, :unreached]
}

test "a spot on the only way to another is early" {
  expect timings(corner_show([at(300, 0), at(400, 0)])) == [:early(6000), :in_time]
}

test "a spot that's too far for the others to wait for is late" {
  strokes = [line([(0, 0), (40, 0)]), line([(20, 0), (20, 400)])]
  show = Show(weave(strokes), at(20, 0), [at(0, 0), at(40, 0), at(20, 400)], true)
  expect timings(show) == [:in_time, :in_time, :late(19_000)]
}

expect timings(corner_show([at(0, 0), at(0, 100)])) == [:early(6000), :in_time]

test "nothing burns without the salamander" {
  show = corner_show([at(0, 100)], start: none)
  expect show.last_tick() == 0 and timings(show) == [:unreached]
}

test "nothing burns if the salamander is off the lines, and a spot that's off them stays unlit" {
  expect corner_show([at(0, 100)], start: at(200, 200)).last_tick() == 0
  expect timings(corner_show([at(200, 200), at(0, 100)])) == [:unreached, :in_time]
}
