// A visit's name, and its buttons.
import widgets/dialog
import ./keep { KeepButton }
import ./rules/at_risk { is_at_risk }
import ./rules/keepsake { Keepsake }
import ./shelf
import ./studio
import ./visit

pub view VisitHeader(keepsake: Keepsake) {
  var is_copying = false

  // A task stops with its view, so the question goes if the visit ends or changes.
  task make_a_copy {
    run while @is_copying

    await edit_a_copy(keepsake)
    @is_copying = false
  }

  <header>
    <h1 class="name" dir="auto">{keepsake.name}</h1>
    <div class="row" role="group" aria-label="This show">
      <KeepButton/>
      <button on.click={@is_copying = true}>"Edit a copy"</button>
      <button on.click={visit.drop_link()}>"Back to my floor"</button>
    </div>
  </header>
}

// It goes by the floor and the shelf as they're stored, which this tab may not have heard of.
fn edit_a_copy(keepsake: Keepsake) {
  if not is_at_risk(studio.read_floors(), keepsake.sketch, shelf.read_contents()) {
    return take_copy(keepsake)
  }

  detail = "The drawing on your floor isn't on the shelf."
  if await dialog.confirm(
    "Replace your own drawing?",
    detail,
    accept: "Replace",
    is_destructive: true,
  ) {
    take_copy(keepsake)
  }
}

fn take_copy(keepsake: Keepsake) {
  studio.open(keepsake)
  visit.drop_link()
}
