// A click in a box may close it, and leave the floor or another control under the pointer. So the
// second half of a double click there is dropped before any part of the page hears of it.
import browser

const longest_gap = 500ms

// A finger doesn't come down twice in quite the same place.
const most_drift_pixels = 24.0

// A click outside a dialog is sent to the dialog itself. Toasts and notices are boxes too.
const box_buttons = "dialog, :is(dialog, .toast, #notices) :is(button, button *)"

// Where in the window a box has just been clicked, if nothing else has been pressed since.
var first_click: (F64, F64)? = none

// Whether the latest press is the second half of a double click.
var is_second = false

pub fn drop_second_clicks() {
  window.on_pointerdown(event => hear_press(event), capture: true)
  window.on_mousedown(event => if @is_second { drop(event) }, capture: true)
  window.on_click(event => hear_click(event), capture: true)
  window.on_keydown(_ => @first_click = none, capture: true)
}

// A slider follows a finger by this event. A listener holds up scrolling, so it only lasts a while.
task drop_second_touches {
  run while @first_click is not none

  window.on_touchstart(event => if @is_second { drop(event) }, capture: true, passive: false)
}

fn hear_press(event: MouseEvent) {
  @is_second = @first_click is some((x, y))
    and (event.client_x - x).hypot(event.client_y - y) <= most_drift_pixels
  if @is_second { event.stop_propagation() } else { @first_click = none }
}

fn hear_click(event: MouseEvent) {
  // A key's click has no count.
  if event.detail == 0 { return }
  if @is_second { return drop(event) }
  if event.target_element?.matches(box_buttons) == true {
    await_second_click(event.client_x, event.client_y)
  }
}

action await_second_click(x: F64, y: F64) {
  restart if running

  @first_click = (x, y)

  // The first click may keep the page busy for seconds, while the second waits to be heard.
  _ = await Window.next_frame()
  await sleep(longest_gap)
  @first_click = none
}

fn drop(event: Event) {
  event.prevent_default()
  event.stop_propagation()
}
