import ./floor { Floor }
import ./transport { Transport }

view Page() {
  <div class="bakery dark">
    <header>
      <hgroup>
        <h1>"The Salamander’s Ember Trail"</h1>
        <p>"Draw in kindling, mark a few spots, and watch them flare together."</p>
      </hgroup>
    </header>
    <main>
      <section class="oven" aria-label="Oven">
        <Floor/>
        <Transport/>
      </section>
    </main>
  </div>
}
