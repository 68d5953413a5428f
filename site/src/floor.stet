// The canvas.
import browser
import ./paint/scene { paint_scene }
import ./playback
import ./rules/point { floor_height, floor_width }
import ./studio

// How wide the canvas is on the page, in pixels.
var shown_width = 0

task repaint {
  restart on @shown_width, studio.planned, studio.sketch, playback.tick

  if @shown_width > 0 { paint(document.element("canvas#floor")) }
}

fn paint(canvas: HTMLCanvasElement) {
  width = (F64(@shown_width) * min(window.device_pixel_ratio, 2.0)).to_int_clamped(3, 2400)
  height = width * floor_height / floor_width
  if canvas.width != width {
    canvas.width = width
    canvas.height = height
  }

  pen = canvas.get_context("2d") else return
  pen.reset_transform()
  pen.scale(F64(width) / F64(floor_width), F64(height) / F64(floor_height))
  paint_scene(
    pen,
    studio.planned,
    studio.sketch.start,
    playback.tick,
    F64(floor_width) / F64(@shown_width),
  )
}

fn watch_size(canvas: HTMLCanvasElement) {
  ResizeObserver(_ => @shown_width = canvas.client_width).observe(canvas)
}

pub view Floor() {
  <canvas
    id="floor"
    width={floor_width}
    height={floor_height}
    role="img"
    aria-label="The oven floor, with {studio.sketch.strokes.size.with_noun("line", "lines")} of kindling"
    on.mount={watch_size(element)}
  ></canvas>
}
