// The play button and the timeline.
import icons { Icon }
import ./playback { ticks_per_notch }
import ./stage
import ./wording { seconds }

pub view Transport() {
  <div class="transport">
    <button class="primary" disabled={not playback.can_play} on.click={playback.play_or_pause()}>
      if playback.is_playing {
        <Icon name={icons.pause}/>"Pause"
      } else if playback.tick == 0 {
        <Icon name={icons.flame}/>"Light it"
      } else if playback.tick < playback.end {
        <Icon name={icons.play}/>"Resume"
      } else {
        <Icon name={icons.flame}/>"Light again"
      }
    </button>
    <button
      class="ghost icon"
      aria-label="Rewind"
      title="Rewind"
      disabled={playback.tick == 0}
      on.click={playback.seek(0)}
    >
      <Icon name={icons.skip_back}/>
    </button>
    <div class="timeline">
      <FlareMarks/>
      <input
        type="range"
        aria-label="Time"
        aria-valuetext={seconds(playback.tick)}
        min="0"
        max={playback.end / ticks_per_notch}
        disabled={not playback.can_play}
        value={playback.tick / ticks_per_notch}
        on.input={playback.seek(value * ticks_per_notch)}
      />
    </div>
    <span class="clock">"{seconds(playback.tick)} / {seconds(playback.end)}"</span>
  </div>
}

view FlareMarks() {
  <div class="marks" aria-hidden="true">
    for i, flare in stage.planned.flares key i {
      tick = flare.tick else continue
      <span
        class.astray={stage.planned.timing(flare) != :in_time}
        style.left="{(100.0 * F64(tick) / F64(playback.end)).round_to(1)}%"
      ></span>
    }
  </div>
}
