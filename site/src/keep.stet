// The Keep button, and its question.
import widgets/dialog
import widgets/toasts
import ./rules/keepsake { Keepsake }
import ./rules/load { is_too_much, too_much_kindling }
import ./rules/name { refusal_of, trimmed }
import ./shelf
import ./stage
import ./visit

pub view KeepButton() {
  // It's what was on the screen at the press, whatever another tab does while it's being named.
  var unnamed: Keepsake? = none

  fn begin() {
    if is_too_much(stage.sketch.strokes) { return toasts.show(too_much_kindling) }
    @unnamed = Keepsake {
      name: visit.keepsake?.name else "",
      sketch: stage.sketch,
      is_tuned: stage.is_tuned,
    }
  }

  <button disabled={stage.sketch.strokes.is_empty()} on.click={begin()}>"Keep"</button>
  if @unnamed is some(keepsake) {
    <NameDialog keepsake={keepsake} on.close={@unnamed = none}/>
  }
}

view NameDialog(keepsake: Keepsake, on.close) {
  var typed: Text = keepsake.name
  var refusal: Text? = none

  fn submit() {
    name = trimmed(@typed)
    @refusal = refusal_of(name)
    if @refusal is not none { return }
    match await shelf.keep(Keepsake { ..keepsake, name }) {
      :done => {
        // A visit doesn't show the shelf.
        if visit.is_on { toasts.show("It's on your shelf.", kind: :success) }
        await on.close()
      }
      :declined => {}
      :no_room => @refusal = "There's no room to keep it."
    }
  }

  <dialog.Dialog class="naming" aria-labelledby="keep-title" on.close={on.close()}>
    <form on.submit={await submit()}>
      <h2 id="keep-title">"Keep this show"</h2>
      <label>
        "Name"
        <input autofocus autocomplete="off" dir="auto" value={edit @typed}/>
      </label>
      if @refusal is some(refusal) { <p class="danger" role="alert">{refusal}</p> }
      <footer>
        <button type="button" on.click={on.close()}>"Cancel"</button>
        <button class="primary">"Keep it"</button>
      </footer>
    </form>
  </dialog.Dialog>
}
