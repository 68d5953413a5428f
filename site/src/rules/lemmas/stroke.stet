// Why rounding never makes a step too long, or of no length.
part of stroke

proof fn steps_are_short(from: Point, to: Point, last: Point, next: Point, step: Int, steps: Int) {
  require steps == max((to.x - from.x).abs(), (to.y - from.y).abs()).ceil_div(longest_step)
  require last.is_along(from, to, step - 1, steps) and next.is_along(from, to, step, steps)
  claim is_step(last, next)

  moves_evenly(from.x, to.x, last.x, next.x, step, steps)
  moves_evenly(from.y, to.y, last.y, next.y, step, steps)
}

proof fn moves_evenly(from: Int, to: Int, last: Int, next: Int, step: Int, steps: Int) {
  require steps > 0
  require is_blend(last, from, to, step - 1, steps) and is_blend(next, from, to, step, steps)
  claim if (to - from).abs() <= longest_step * steps { (next - last).abs() <= longest_step }
  claim if (to - from).abs() >= steps { next != last }
}
