// The chosen tool, and the gesture that's under way.
import ./playback
import ./rules/gesture { Gesture }
import ./rules/point { Point, floor_height, floor_width }
import ./rules/press { Tolerance }
import ./rules/stroke { Stroke, Thickness }
import ./studio
import ./visit

pub table Tool | label: Str   | hint: Str {
  draw         | "Draw"       | "Drag to lay kindling. Fire runs faster on thin lines, and splits where they cross."
  start        | "Salamander" | "Press a line to choose where the salamander starts the fire."
  spot         | "Spots"      | "Press a line to mark a spot for the finale. Press a spot to remove it."
  erase        | "Erase"      | "Press a line, or drag across several, to sweep them away."
}

pub var tool = Tool.draw
pub var thickness: Thickness = 5
pub var held: Gesture? = none

// How far off that gesture may be, as it was at the press.
pub var tolerance = Tolerance(F64(floor_width))

// Only the pointer that began a gesture can move or end it.
var pointer_id = 0

pub fn choose(next: Tool) {
  @tool = next
  cancel()
}

pub fn choose_thickness(next: Thickness) {
  @thickness = next
  choose(:draw)
}

pub fn cancel() { @held = none }

task let_go_for_a_visit {
  run while visit.is_on

  cancel()
}

pub fn lose(event: PointerEvent) {
  if event.id == @pointer_id { cancel() }
}

pub fn press(event: PointerEvent) {
  if visit.is_on { return }
  if event.button != 0 or (@held is not none and event.id != @pointer_id) { return }
  playback.seek(0)
  place = place_of(event)
  @pointer_id = event.id
  @tolerance = Tolerance(event.width)
  @held = match @tool {
    :draw => Gesture.drawing(Stroke(@thickness, place))
    :erase => Gesture.erasing([place])
    :start => Gesture.placing_start(place)
    :spot => Gesture.marking(place)
  }
}

pub fn drag(event: PointerEvent) {
  if event.id == @pointer_id { @held = @held?.moved_to(place_of(event)) }
}

pub fn release(event: PointerEvent) {
  if event.id != @pointer_id { return }
  finished = @held else return
  cancel()
  studio.apply(finished.let_go(place_of(event), studio.sketch, @tolerance.resized(event.width)))
}

fn place_of(event: PointerEvent) -> Point {
  Point.nearest(
    event.x * F64(floor_width) / event.width,
    event.y * F64(floor_height) / event.height,
  )
}
