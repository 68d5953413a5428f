// The rules about labels, tried on generated crowds of spots in floors of every size. The geometry
// here is a slow model, in the floor's units, that shares nothing with the layout's.
import random
import ./labels/shapes { Pill, Pointer }
import ./rules/page_scale { pixel_for }
import ./rules/point { Point }
import ./rules/show { Flare }

// A disc that's swept from `left` to `right`. A ring is one that isn't swept at all.
data Shape { left: F64, right: F64, y: F64, radius: F64 }

fn shape_of(pill: Pill, pixel: F64) -> Shape {
  Shape {
    left: (pill.center.x - pill.half) * pixel,
    right: (pill.center.x + pill.half) * pixel,
    y: pill.center.y * pixel,
    radius: pill.radius * pixel,
  }
}

fn ring_around(place: Point, pixel: F64) -> Shape {
  Shape { left: F64(place.x), right: F64(place.x), y: F64(place.y), radius: 8.75 * pixel }
}

// Where a label with this many letters goes if it has room.
fn usual_shape(place: Point, letters: Int, pixel: F64) -> Shape {
  half = F64(letters - 1) * 3.2 * pixel + 0.05 * pixel
  x = F64(place.x).clamp(half + 12.0 * pixel, 1200.0 - half - 12.0 * pixel)
  y = F64(place.y) + 23.0 * if F64(place.y) < 36.0 * pixel { pixel } else { -pixel }
  Shape { left: x - half, right: x + half, y, radius: 9.5 * pixel }
}

// How far a place is outside the shape. It's negative inside.
fn Shape.gap_to(self, x: F64, y: F64) -> F64 {
  (x - x.clamp(@left, @right)).hypot(y - @y) - @radius
}

// Two level lines are closest at an end of one.
fn gap_between(a: Shape, b: Shape) -> F64 {
  min(
    min(a.gap_to(b.left, b.y), a.gap_to(b.right, b.y)) - b.radius,
    min(b.gap_to(a.left, a.y), b.gap_to(a.right, a.y)) - a.radius,
  )
}

// Floats that are this close are the same.
const hair = 0.000_001

fn is_same(a: Shape, b: Shape) -> Bool {
  [a.left - b.left, a.right - b.right, a.y - b.y, a.radius - b.radius].all(it => it.abs() < hair)
}

// Up to eight spots, in a patch of any size, which is often against a wall or in a corner.
fn crowd(seed: u64) -> Show {
  var rng = random.new(seed)
  (width, height) = (3 + rng.below(1 + rng.below(900)), 3 + rng.below(1 + rng.below(600)))
  left = (rng.below(2400) - 600).clamp(0, 1201 - width)
  top = (rng.below(1600) - 400).clamp(0, 801 - height)
  ticks: List<Int?> = [1, 1, 2, 3, none]
  flares = List.filled_by(min(1 + rng.below(20), 8), _ => Flare {
    place: Point { x: left + rng.below(width), y: top + rng.below(height) },
    tick: ticks[rng.below(ticks.size)],
    drawn_tick: none,
  })

  Show { fuses: [], flares, finale: 2 }
}

type ShownWidth = Int where 200 <= it <= 2400

test "every label lies whole on the floor, and covers no other label and no ring" (
  seed: u64,
  shown_width: ShownWidth,
) {
  show = crowd(seed)
  pixel = pixel_for(shown_width)
  shapes = labels_for(show, pixel).map(label => shape_of(label.pill, pixel))
  expect shapes.size == show.flares.size
  for i, shape in shapes {
    expect shape.left >= shape.radius and shape.right <= 1200.0 - shape.radius
    expect shape.radius <= shape.y <= 800.0 - shape.radius
    for other in shapes[..i] + show.flares.map(flare => ring_around(flare.place, pixel)) {
      expect gap_between(shape, other) > -hair
    }
  }
}

test "a label keeps its size, and its usual place if it has room there" (
  seed: u64,
  shown_width: ShownWidth,
) {
  show = crowd(seed)
  pixel = min(1200.0 / F64(shown_width), 2.6)
  labels = labels_for(show, pixel_for(shown_width))
  usual =
    List.filled_by(labels.size, i => usual_shape(show.flares[i].place, labels[i].text.size, pixel))
  rings = show.flares.map(flare => ring_around(flare.place, pixel))
  for i, label in labels {
    shape = shape_of(label.pill, pixel)
    expect (shape.right - shape.left - (usual[i].right - usual[i].left)).abs() < hair
    expect shape.radius == usual[i].radius
    if (usual[..i] + usual[i + 1..] + rings).all(other => gap_between(usual[i], other) > hair) {
      expect is_same(shape, usual[i])
    }
  }
}

fn Shape.gap_to_place(self, place: Vector, pixel: F64) -> F64 {
  @gap_to(place.x * pixel, place.y * pixel)
}

test "a label has a pointer just if it has moved, which leads from its own ring to it, close by" (
  seed: u64,
  shown_width: ShownWidth,
) {
  show = crowd(seed)
  pixel = pixel_for(shown_width)
  for i, label in labels_for(show, pixel) {
    place = show.flares[i].place
    (shape, ring) = (shape_of(label.pill, pixel), ring_around(place, pixel))
    expect (label.pointer() is none) == is_same(shape, usual_shape(place, label.text.size, pixel))
    pointer = label.pointer() else continue
    expect ring.gap_to_place(pointer.from, pixel).abs() < hair
    expect shape.gap_to_place(pointer.to, pixel) < 0.0
    expect 10.0 * pixel < gap_between(shape, ring) < 150.0 * pixel
  }
}

// How close a pointer comes to a shape, to within a label's pixel.
fn Shape.gap_to_pointer(self, pointer: Pointer, pixel: F64) -> F64 {
  places = List.filled_by(201, i => pointer.from + (pointer.to - pointer.from) * (F64(i) / 200.0))
  places.map(place => @gap_to_place(place, pixel)).min() else panic("there are places")
}

test "a label only moves if a ring, a label or a pointer is in its usual place" (
  seed: u64,
  shown_width: ShownWidth,
) {
  show = crowd(seed)
  pixel = pixel_for(shown_width)
  labels = labels_for(show, pixel)
  for i, label in labels {
    if label.pointer() is none { continue }
    usual = usual_shape(show.flares[i].place, label.text.size, pixel)
    others = labels[..i] + labels[i + 1..]
    expect show.flares.any(flare => gap_between(usual, ring_around(flare.place, pixel)) < hair)
      or others.any(other => gap_between(usual, shape_of(other.pill, pixel)) < hair)
      or others
        .filter_map(other => other.pointer())
        .any(it => usual.gap_to_pointer(it, pixel) < 2.0 * pixel)
  }
}

// The first spot is in time, and the rest are early.
fn show_of(places: [(Int, Int)]) -> Show {
  flares = List.filled_by(places.size, i => Flare {
    place: Point { x: places[i].0, y: places[i].1 },
    tick: 9 - i,
    drawn_tick: none,
  })

  Show { fuses: [], flares, finale: 9 }
}

test "where one label is in the way of two others, only that one moves" {
  labels = labels_for(show_of([(760, 400), (600, 400), (650, 400), (700, 400)]), pixel_for(864))
  expect labels.map(label => label.pointer() is not none) == [false, false, true, false]
}

test "on a phone, no pointer of eight close spots runs into another's label or ring" {
  (show, pixel) = (show_of(List.filled_by(8, i => (20 + 40 * i, 20))), pixel_for(366))
  labels = labels_for(show, pixel)
  shapes = labels.map(label => shape_of(label.pill, pixel))
  rings = show.flares.map(flare => ring_around(flare.place, pixel))
  expect labels.any(label => label.pointer() is not none)
  for i, label in labels {
    pointer = label.pointer() else continue
    for other in shapes[..i] + shapes[i + 1..] + rings[..i] + rings[i + 1..] {
      expect other.gap_to_pointer(pointer, pixel) > 0.0
    }
  }
}

test "there's room for eight spots that are almost in one place, in any corner" {
  (x, y) = (each(0, 1193), each(0, 800))
  expect labels_for(show_of(List.filled_by(8, i => (x + i, y))), pixel_for(200)).size == 8
}
