// A visit's name, and its buttons.
import ./keep { KeepButton }
import ./rules/keepsake { Keepsake }
import ./studio
import ./visit

pub view VisitHeader(show: Keepsake) {
  <header>
    <h1 class="name" dir="auto">{show.name}</h1>
    <div class="row" role="group" aria-label="This show">
      <KeepButton/>
      <button
        on.click={
          studio.open(show)
          visit.drop_link()
        }
      >
        "Edit a copy"
      </button>
      <button on.click={visit.drop_link()}>"Back to my floor"</button>
    </div>
  </header>
}
