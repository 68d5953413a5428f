import widgets/dialog
import widgets/toasts
import ./finale { Finale }
import ./floor { Floor }
import ./hand
import ./rules/patterns { Pattern }
import ./shelf_card { ShelfCard }
import ./studio
import ./toolbar { Toolbar }
import ./transport { Transport }

view Page() {
  <div class="bakery dark" on.keydown.escape={hand.cancel()}>
    <header>
      <hgroup>
        <h1>"The Salamander’s Ember Trail"</h1>
        <p>"Draw in kindling, mark a few spots, and watch them flare together."</p>
      </hgroup>
      <div class="row" role="group" aria-label="Pictures to start from">
        for pattern in Pattern.all {
          <button class="small" on.click={studio.change_to(pattern.sketch())}>
            {pattern.title}
          </button>
        }
      </div>
    </header>
    <main>
      <section class="oven" aria-label="Oven">
        <Toolbar/>
        <Floor/>
        <Transport/>
      </section>
      <div class="stack">
        <Finale/>
        <ShelfCard/>
      </div>
    </main>
    <dialog.ConfirmDialog/>
    <toasts.ToastList/>
  </div>
}
