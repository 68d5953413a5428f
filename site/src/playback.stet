// Which moment of the show is on the screen.
import ./rules/show { ticks_per_second }
import ./stage
import ./visit

// After the last flame, the flares fade and the embers cool.
const afterglow = 5 * ticks_per_second / 2

// The timeline moves in hundredths of a second.
pub const ticks_per_notch = ticks_per_second / 100

pub var tick = 0
pub var is_playing = false

live last_flame = stage.planned.last_tick()
pub live can_play = @last_flame > 0

pub live end = if @can_play {
  (@last_flame + afterglow).ceil_div(ticks_per_notch) * ticks_per_notch
} else {
  0
}

pub fn play_or_pause() {
  if @tick >= @end { @tick = 0 }
  @is_playing = @can_play and not @is_playing
}

pub fn seek(target: Int) {
  @is_playing = false
  @tick = target.clamp(0, @end)
}

task play {
  run while @is_playing

  var last_frame = await Window.next_frame()
  while @tick < @end {
    now = await Window.next_frame()

    // A hidden tab gets no frames, so a long gap counts as a short one.
    seconds = min(now - last_frame, 250.0) / 1000.0
    last_frame = now
    @tick = min(@tick + (seconds * F64(ticks_per_second)).round().to_int_clamped(), @end)
  }

  @is_playing = false
}

task rewind_when_the_show_changes {
  restart on stage.sketch, stage.is_tuned, visit.link

  seek(0)
}
