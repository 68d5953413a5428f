import browser
import widgets/dialog
import widgets/toasts
import ./copy_link { BrowserCopier, Copier }
import ./double_click { drop_second_clicks }
import ./finale { Finale }
import ./floor { Floor }
import ./hand
import ./rules/at_risk { is_at_risk }
import ./rules/patterns { Pattern }
import ./shelf
import ./shelf_card { ShelfCard }
import ./studio
import ./toolbar { Toolbar }
import ./transport { Transport }
import ./visit
import ./visit_header { VisitHeader }

// Only Keep and Remove write to the shelf, and only once that name is free or the person agrees.
claim never uses Storage.set except [shelf.write, studio.save]
claim never uses shelf.write except [shelf.keep, shelf.remove]

claim before shelf.write(name, _) {
  shelf.read_kept(name) returned none or dialog.confirm returned true
}

// A visit hides the floor. So but for the shelf's Open, a show only takes the place of a drawing
// that's nowhere else once the person agrees.
claim never uses studio.open except [shelf_card.open, visit_header.take_copy]

claim before visit_header.take_copy(keepsake) {
  is_at_risk(next: keepsake.sketch) returned false or dialog.confirm returned true
}

with Copier = BrowserCopier {}

task hear_double_clicks { drop_second_clicks() }

// A link may be pasted while the page is scrolled, and its name or its refusal is at the top.
task scroll_up_for_a_link {
  restart on visit.link

  if not visit.link.is_empty() { window.scroll_to(0, 0) }
}

view Page() {
  <div class="bakery dark" class.visiting={visit.is_on} on.keydown.escape={hand.cancel()}>
    if visit.keepsake is some(keepsake) {
      <VisitHeader keepsake={keepsake} key={visit.link}/>
    } else {
      <Header/>
    }
    <main>
      <section class="oven" aria-label="Oven">
        if not visit.is_on { <Toolbar/> }
        <Floor/>
        <Transport/>
      </section>
      <div class="stack">
        <Finale/>
        if not visit.is_on { <ShelfCard/> }
      </div>
    </main>
    <dialog.ConfirmDialog/>
    <toasts.ToastList/>
  </div>
}

view Header() {
  <header>
    <hgroup>
      <h1>"The Salamander’s Ember Trail"</h1>
      if visit.refusal is some(reason) {
        <p class="refusal">
          <strong role="alert">{reason}</strong>
          <button class="link" on.click={visit.drop_link()}>"Dismiss"</button>
        </p>
      } else {
        <p>"Draw in kindling, mark a few spots, and watch them flare together."</p>
      }
    </hgroup>
    <div class="row" role="group" aria-label="Pictures to start from">
      for pattern in Pattern.all {
        <button class="small" on.click={studio.change_to(pattern.sketch())}>{pattern.title}</button>
      }
    </div>
  </header>
}
