// The tuner counts joints, and the page counts flares. These say that it comes to the same.
part of show

spec fn joints_at(network: Network, spots: [Point]) -> [Int] {
  spots.filter_map(place => network.joint_at(place))
}

proof fn spots_count_as_joints(
  network: Network,
  rival: Rival,
  start: Point?,
  source: Int,
  spots: [Point],
) {
  require start is some(origin) and network.joint_at(origin) == source
  claim count_caught(network, rival, start, spots)
    == rival.count_in_time(network, source, joints_at(network, spots))

  if spots.size > 0 {
    spots_count_as_joints(network, rival, start, source, spots[..spots.size - 1])
  }
}

proof fn flares_count_as_spots(
  network: Network,
  own: Rival,
  start: Point?,
  spots: [Point],
  flares: [Flare],
) {
  require flares.size == spots.size
  require every i, flare in flares { is_caught(network, own.fuel, start, spots[i], flare.tick) }
  claim count_caught(network, own, start, spots)
    == flares.count(flare => flare.tick is not none and flare.tick == some(own.finale))

  if spots.size > 0 {
    last = spots.size - 1
    flares_count_as_spots(network, own, start, spots[..last], flares[..last])
  }
}

proof fn the_tuner_is_shown_truly(
  show: Show,
  network: Network,
  start: Point?,
  source: Int,
  spots: [Point],
  tuned: Tuning,
) {
  spec in_time = tuned.count_in_time(network, source, joints_at(network, spots))

  require start is some(origin) and network.joint_at(origin) == source
  require show.finale == tuned.finale and show.flares.size == spots.size
  require every i, flare in show.flares {
    is_caught(network, tuned.fuel, start, spots[i], flare.tick)
  }

  require is_allowed(network, tuned.fuel) and (tuned.finale is none or in_time > 0)
  require every rival: Rival {
    if is_allowed(network, rival.fuel) {
      rival.count_in_time(network, source, joints_at(network, spots)) <= in_time
    }
  }

  claim is_unrivaled(show, network, start, spots) and has_a_true_finale(show)

  prove every rival: Rival {
    count_caught(network, rival, start, spots)
      == rival.count_in_time(network, source, joints_at(network, spots))
  } by {
    spots_count_as_joints(network, rival, start, source, spots)
  }

  if tuned.finale is some(finale) {
    flares_count_as_spots(network, Rival { fuel: tuned.fuel, finale }, start, spots, show.flares)
  } else {
    prove every i, flare in show.flares { flare.tick is none } by {
      if flare.tick is some(finale) {
        prove count_caught(network, Rival { fuel: tuned.fuel, finale }, start, spots) == 0
      }
    }
  }
}
