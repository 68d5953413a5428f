import ./fire { fuel_as_drawn, ignite }
import ./keepsake { Keepsake }
import ./network { Network }
import ./point { Point }
import ./sketch { Sketch }
import ./stroke { Stroke, Thickness }
import ./weave { weave }

pub fn at(x: Int, y: Int) -> Point { Point { x, y } }

pub fn line(corners: [(Int, Int)], thickness: Thickness = 5) -> Stroke {
  Stroke.through(thickness, corners.map(((x, y)) => at(x, y)))
}

// Arms of 100 and 400 leave the salamander, and each has a spot.
pub fn corner() -> Sketch {
  Sketch {
    strokes: [line([(300, 300), (300, 200), (700, 200)])],
    start: at(300, 200),
    spots: [at(300, 300), at(700, 200)],
  }
}

pub fn named(name: Str, sketch: Sketch, is_tuned: Bool = true) -> Keepsake {
  Keepsake { name, sketch, is_tuned }
}

// The corners of a scribble that sweeps to and fro in a patch 250 wide.
pub fn sweeps(count: Size) -> List<(Int, Int)> {
  List.filled_by(count + 1, i => (300 + 250 * (i % 2), 200 + 37 * i % 250))
}

// The corners of 150 quick sweeps across the whole floor, which are just within the limit.
pub fn wide_sweeps() -> List<(Int, Int)> {
  List.filled_by(151, i => (50 + 1100 * (i % 2), 100 + 4 * i))
}

// All of its steps end in one square, so its load is the square of ten times their number. That
// goes for its reflection too.
pub fn knot(steps: Size) -> Stroke { line(List.filled_by(steps + 1, i => (1 + i % 2 * 8, 0))) }

// The tick at which one point catches, as drawn, when the fire is lit at another.
pub fn arrival(strokes: [Stroke], from: Point, to: Point) -> Int? {
  network = weave(strokes)
  start = network.joint_at(from) else panic("the start isn't on a line")
  end = network.joint_at(to) else panic("the end isn't on a line")
  ignite(network, fuel_as_drawn(network), start).arrivals[end]
}

// A stretch between two of twelve places. There are so few that generated ones form loops, ties
// and islands.
pub type Peg = Int where 0 <= it < 12
pub data PegStretch { from: Peg, to: Peg, thickness: Thickness }

pub fn peg_place(peg: Peg) -> Point { at(peg % 4 * 30, peg / 4 * 40) }

pub fn network_of(stretches: [PegStretch]) -> Network {
  var network = Network()
  network.lay(peg_place(0), peg_place(1), 5)
  for stretch in stretches {
    network.lay(peg_place(stretch.from), peg_place(stretch.to), stretch.thickness)
  }

  network
}
