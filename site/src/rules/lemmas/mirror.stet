// Why each twin has a line to stand on, and a place of its own.
part of mirror

proof fn stays_tidy(before: Sketch, after: Sketch) {
  require after.strokes == before.strokes + copies_of(before.strokes)
  require after.spots == before.spots + twins_of(before.spots)
  require after.start == before.start and after.spots.size <= max_spots
  claim if before.is_tidy() { after.is_tidy() }

  if before.is_tidy() {
    prove every spot in before.spots { after.has_kindling_at(spot.reflected()) } by {
      has_kindling_opposite(before, after, spot)
    }

    prove every spot in after.spots { count_at(after.spots, spot) == 1 } by {
      stands_alone(before.spots, twins_of(before.spots), spot)
    }
  }
}

proof fn has_kindling_opposite(before: Sketch, after: Sketch, place: Point) {
  require after.strokes == before.strokes + copies_of(before.strokes)
  require before.has_kindling_at(place)
  claim after.has_kindling_at(place.reflected())
}

spec fn count_at(spots: [Point], place: Point) -> Int { spots.count(other => other == place) }

proof fn stands_alone(spots: [Point], twins: [Point], place: Point) {
  require every spot in spots { count_at(spots, spot) == 1 }
  require twins == twins_of(spots) and (spots + twins).has(place)
  claim count_at(spots + twins, place) == 1

  // A place has either a spot, or the twin of the one spot that faces it.
  prove twins == spots.map(spot => spot.reflected()).filter(twin => not spots.has(twin))
  prove count_at(spots + twins, place) == count_at(spots, place) + count_at(twins, place)
  prove if not spots.has(place) { count_at(spots, place) == 0 and spots.has(place.reflected()) }
}
