// Why each twin has a line to stand on, and a place of its own.
part of mirror

proof fn stays_tidy(before: Sketch, after: Sketch) {
  require after.strokes == before.strokes + copies_of(before.strokes)
  require after.spots == before.spots + twins_of(before.spots)
  require after.start == before.start and after.spots.size <= max_spots
  claim if before.is_tidy() { after.is_tidy() }

  if before.is_tidy() {
    prove after.strokes.all(stroke => stroke.points.size >= 2)
    prove every spot in before.spots { after.has_kindling_at(spot.reflected()) } by {
      has_kindling_opposite(before, after, spot)
    }

    prove every spot in after.spots { after.has_kindling_at(spot) }
    prove every spot in after.spots { after.spots.count(other => other == spot) == 1 } by {
      twins_count(before.spots, before.spots, spot)
      spec twins = twins_of(before.spots)
      prove twins
        == before.spots.map(it => it.reflected()).filter(twin => not before.spots.has(twin))
      prove after.spots.count(other => other == spot)
        == before.spots.count(other => other == spot) + twins.count(other => other == spot)
      prove if not before.spots.has(spot) { before.spots.count(other => other == spot) == 0 }
      prove if before.spots.has(spot) { after.spots.count(other => other == spot) == 1 }
      prove if not before.spots.has(spot) { before.spots.has(spot.reflected()) }
      prove if not before.spots.has(spot) {
        before.spots.count(other => other == spot.reflected()) == 1
      }
    }
  }
}

proof fn has_kindling_opposite(before: Sketch, after: Sketch, place: Point) {
  require after.strokes == before.strokes + copies_of(before.strokes)
  require before.has_kindling_at(place)
  claim after.has_kindling_at(place.reflected())

  prove every mine in before.strokes {
    if mine.points.has(place) { mine.reflected().points.has(place.reflected()) }
  }
}

proof fn twins_count(spots: [Point], taken: [Point], place: Point) {
  spec twins = spots.map(spot => spot.reflected()).filter(twin => not taken.has(twin))
  claim twins.count(other => other == place)
    == (if taken.has(place) { 0 } else { spots.count(other => other == place.reflected()) })

  if spots.size > 0 { twins_count(spots[..spots.size - 1], taken, place) }
}
