// The canvas.
import browser
import ./hand
import ./labels { labels_for }
import ./paint/brush { disc, ring, streak }
import ./paint/lines { kindling_color }
import ./paint/scene { paint_scene }
import ./paint/spots { paint_labels }
import ./playback
import ./posture { heading_on }
import ./rules/gesture { eraser_radius }
import ./rules/page_scale { pixel_for }
import ./rules/point { floor_height, floor_width }
import ./stage
import ./vector { Vector }

// How wide the canvas is on the page, in pixels.
var shown_width = 0

live pixel = pixel_for(@shown_width)
live labels = labels_for(stage.planned, @pixel)
live heading = heading_on(stage.sketch)

task repaint {
  restart on @shown_width, stage.planned, stage.sketch, playback.tick, hand.held

  if @shown_width > 0 { paint(document.element("canvas#floor")) }
}

fn paint(canvas: HTMLCanvasElement) {
  width = (F64(@shown_width) * min(window.device_pixel_ratio, 2.0)).to_int_clamped(3, 2400)
  height = width * floor_height / floor_width
  if canvas.width != width {
    canvas.width = width
    canvas.height = height
  }

  pen = canvas.get_context("2d") else return
  pen.reset_transform()
  pen.scale(F64(width) / F64(floor_width), F64(height) / F64(floor_height))
  paint_scene(pen, stage.planned, stage.sketch.start, @heading, playback.tick, @pixel)
  paint_gesture(pen)

  // They come last, so that nothing can hide them.
  paint_labels(pen, stage.planned, @labels, playback.tick, @pixel)
}

fn paint_gesture(pen: CanvasRenderingContext2D) {
  held = hand.held else return
  match held {
    :drawing(path) =>
      streak(pen, path.points.map(it => Vector.of(it)), F64(path.thickness), kindling_color)
    :erasing(trail) => paint_trail(pen, trail.map(it => Vector.of(it)))
    :placing_start(place) | :marking(place) => ring(pen, Vector.of(place), 16.0, 2.0, "white")
  }
}

// The eraser's trail covers all that it will take, even if it hasn't moved.
fn paint_trail(pen: CanvasRenderingContext2D, path: [Vector]) {
  (radius, color) = (F64(eraser_radius(hand.tolerance.reach)), "#ffffff33")
  if path.size == 1 {
    disc(pen, path[0], radius, color)
  } else {
    streak(pen, path, 2.0 * radius, color)
  }
}

fn watch_size(canvas: HTMLCanvasElement) {
  ResizeObserver(_ => @shown_width = canvas.client_width).observe(canvas)
}

pub view Floor() {
  <canvas
    id="floor"
    width={floor_width}
    height={floor_height}
    role="img"
    aria-label="The oven floor, with {stage.sketch.strokes.size.with_noun("line", "lines")} of kindling"
    on.pointerdown={hand.press(event)}
    on.pointermove={hand.drag(event)}
    on.pointerup={hand.release(event)}
    on.pointercancel={hand.lose(event)}
    on.mount={watch_size(element)}
  ></canvas>
}
