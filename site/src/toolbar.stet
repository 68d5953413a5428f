import icons { Icon }
import ./hand { Tool }
import ./rules/mirror { mirror }
import ./rules/sketch { Sketch }
import ./studio

pub view Toolbar() {
  <div class="row">
    <div class="segmented" role="group" aria-label="Tool">
      for tool in Tool.all {
        <button aria-pressed={hand.tool == tool} on.click={hand.choose(tool)}>{tool.label}</button>
      }
    </div>
    <div class="segmented" role="group" aria-label="Thickness">
      for (label, size) in [("Straw", 3), ("Twig", 5), ("Branch", 9)] key size {
        <button aria-pressed={hand.thickness == size} on.click={hand.choose_thickness(size)}>
          {label}
        </button>
      }
    </div>
    <button
      class="ghost end"
      disabled={not studio.history.can_undo()}
      on.click={studio.step_back()}
    >
      <Icon name={icons.undo}/>"Undo"
    </button>
    <button class="ghost" disabled={not studio.history.can_redo()} on.click={studio.step_forward()}>
      <Icon name={icons.redo}/>"Redo"
    </button>
    // These two wrap together, so that they're side by side in a window of any width.
    <div class="row">
      <button
        disabled={studio.sketch.strokes.is_empty()}
        on.click={studio.apply(mirror(studio.sketch))}
      >
        "Mirror"
      </button>
      <button disabled={studio.sketch.strokes.is_empty()} on.click={clear_floor()}>
        "Clear the floor"
      </button>
    </div>
  </div>
}

fn clear_floor() {
  studio.change_to(Sketch {})
  hand.choose(:draw)
}
