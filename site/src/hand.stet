// The chosen tool, and the gesture that's under way.
import ./playback
import ./rules/gesture { Gesture }
import ./rules/page_scale { pixel_for, ring_outer_radius }
import ./rules/point { Point, floor_height, floor_width }
import ./rules/stroke { Stroke, Thickness }
import ./studio
import ./visit

pub table Tool | label: Str   | hint: Str {
  draw         | "Draw"       | "Drag to lay kindling. Fire runs faster on thin lines, and splits where they cross."
  start        | "Salamander" | "Press a line to choose where the salamander starts the fire."
  spot         | "Spots"      | "Press a line to mark a spot for the finale. Press a spot to remove it."
  erase        | "Erase"      | "Press a line, or drag across several, to sweep them away."
}

pub var tool = Tool.draw
pub var thickness: Thickness = 5
pub var held: Gesture? = none

// How far from a line that gesture may be, and still mean it. It's farther on a small screen.
pub var reach = 0

// Only the pointer that began a gesture can move or end it.
var pointer_id = 0

pub fn choose(next: Tool) {
  @tool = next
  cancel()
}

pub fn choose_thickness(next: Thickness) {
  @thickness = next
  choose(:draw)
}

pub fn cancel() { @held = none }

task let_go_for_a_visit {
  run while visit.is_on

  cancel()
}

pub fn lose(event: PointerEvent) {
  if event.id == @pointer_id { cancel() }
}

pub fn press(event: PointerEvent) {
  if visit.is_on { return }
  if event.button != 0 or (@held is not none and event.id != @pointer_id) { return }
  playback.seek(0)
  place = place_of(event)
  @pointer_id = event.id
  @reach = (reach_pixels * F64(floor_width) / event.width).to_int_clamped(20, 60)
  @held = match @tool {
    :draw => Gesture.drawing(Stroke(@thickness, place))
    :erase => Gesture.erasing(Stroke(@thickness, place))
    :start => Gesture.placing_start(place)
    :spot => Gesture.marking(place)
  }
}

pub fn drag(event: PointerEvent) {
  if event.id == @pointer_id { @held = @held?.moved_to(place_of(event)) }
}

pub fn release(event: PointerEvent) {
  if event.id != @pointer_id { return }
  finished = @held else return
  cancel()
  ring = ring_outer_radius * pixel_for(event.width.round().to_int_clamped())
  studio.apply(finished.let_go(place_of(event), studio.sketch, @reach, ring))
}

const reach_pixels = 18.0

fn place_of(event: PointerEvent) -> Point {
  Point.nearest(
    event.x * F64(floor_width) / event.width,
    event.y * F64(floor_height) / event.height,
  )
}
