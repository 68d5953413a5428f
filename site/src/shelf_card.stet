// The list of kept shows.
import ./copy_link { CopyLinkButton }
import ./keep { KeepButton }
import ./rules/keepsake { Keepsake }
import ./rules/point { floor_height, floor_width }
import ./rules/stroke { Stroke }
import ./shelf
import ./studio

pub view ShelfCard() {
  <section class="shelf card stack" aria-labelledby="shelf-title" tabindex="-1">
    <header class="row">
      <h2 id="shelf-title">"The shelf"</h2>
      <KeepButton/>
    </header>
    if shelf.contents.is_empty() {
      <p class="muted">"Keep a show here, to open it again or send it as a link."</p>
    } else {
      <ul>
        for kept in shelf.contents key kept.keepsake.name { <ShelfRow keepsake={kept.keepsake}/> }
      </ul>
    }
  </section>
}

view ShelfRow(keepsake: Keepsake) {
  <li>
    <svg class="thumbnail" viewBox="0 0 {floor_width} {floor_height}" aria-hidden="true">
      <path d={outline(keepsake.sketch.strokes)}/>
    </svg>
    <strong class="name" dir="auto">{keepsake.name}</strong>
    <div class="row" role="group" aria-label={keepsake.name}>
      <button class="small" on.click={open(keepsake)}>"Open"</button>
      <CopyLinkButton keepsake={keepsake}/>
      <button class="small ghost end" on.click={await shelf.remove(keepsake.name)}>"Remove"</button>
    </div>
  </li>
}

// On a phone, the shelf is far below the floor.
fn open(keepsake: Keepsake) {
  studio.open(keepsake)
  Window.scroll_into_view("floor")
}

fn outline(strokes: [Stroke]) -> Text {
  strokes.map(stroke => "M" + stroke.points.map(it => "{it.x},{it.y}").join(" ")).join("")
}
