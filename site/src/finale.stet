// The panel that says when each spot flares, and which ones can't be brought into time.
import ./hand
import ./rules/show { Flare }
import ./stage
import ./visit
import ./wording { offset, seconds }

live in_time = stage.planned.flares.count(flare => stage.planned.timing(flare) == :in_time)

fn summary() -> Text {
  spots = stage.sketch.spots.size
  if stage.sketch.strokes.is_empty() { return "The floor is bare. Draw something." }
  if visit.is_on and stage.sketch.start is none {
    return "This show has no salamander to light it."
  }

  if visit.is_on and spots == 0 { return "This show has no spots for a finale." }
  if stage.sketch.start is none { return "Choose Salamander, and put it on a line." }
  if spots == 0 { return "Choose Spots, and mark a few for the finale." }
  tick = stage.planned.finale else return "The fire reaches none of the spots."
  "{@in_time} of {spots.with_noun("spot", "spots")} will flare at {seconds(tick)}."
}

fn verdict(flare: Flare) -> Text {
  why = if stage.is_tuned { " No thickness brings it into time with the rest." } else { "" }
  match stage.planned.timing(flare) {
    :in_time => "In time ({seconds(flare.drawn_tick else 0)} as drawn)"
    :early(ticks) => "{offset(ticks)} early.{why}"
    :late(ticks) => "{offset(ticks)} late.{why}"
    :unreached => "Unlit. No line joins it to the salamander."
  }
}

pub view Finale() {
  <aside class="card stack">
    <h2>"The finale"</h2>
    <p class="summary" role="status">{summary()}</p>
    <ol class="spots">
      for i, flare in stage.planned.flares key i {
        <li class.astray={stage.planned.timing(flare) != :in_time}>{verdict(flare)}</li>
      }
    </ol>
    <label>
      <input
        type="checkbox"
        role="switch"
        checked={stage.is_tuned}
        on.change={stage.set_tuned(checked)}
      />
      "Tune the thickness"
    </label>
    <p class="muted">
      "Copper lines were thickened, and cream ones thinned. Blue-gray ones are cut off."
    </p>
    if not visit.is_on {
      <h2>{hand.tool.label}</h2>
      <p class="muted">{hand.tool.hint}</p>
    }
  </aside>
}
