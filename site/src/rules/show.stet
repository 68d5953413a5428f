// Everything that happens when a sketch is lit, worked out ahead so that any moment can be shown.
import ./burn { Burn }
import ./fire { Fire, fuel_as_drawn, ignite, is_spread }
import ./network { Network }
import ./point { Point }
import ./rivals { Rival, is_allowed }
import ./stroke { thickest, thinnest }
import ./trails { every_arrival_is_the_earliest, is_earliest }
import ./tuning { Tuning, tune }

part lemmas/show

// At this rate, a flame crosses the floor in six seconds along a line that's 5 thick.
pub const ticks_per_second = 10_000

pub fn seconds_in(ticks: Int) -> F64 { F64(ticks) / F64(ticks_per_second) }

// A stretch as it's shown. It has no burn if the fire never reaches it.
pub data Fuse {
  from: Point,
  to: Point,
  length: Int,
  drawn_fuel: Int,
  fuel: Int,
  is_bridge: Bool,
  burn: Burn?,
} where length * thinnest <= fuel <= length * thickest

pub fn Fuse.thickness(self) -> F64 { F64(@fuel) / F64(@length) }

pub type Timing = in_time | early(ticks: Int) | late(ticks: Int) | unreached

// A marked spot, with the tick at which it flares, and the one at which it would without tuning.
pub data Flare { place: Point, tick: Int?, drawn_tick: Int? }

pub data Show { fuses: List<Fuse>, flares: List<Flare>, finale: Int? }

pub fn Show.new(network: Network, start: Point?, spots: [Point], is_tuned: Bool) -> Show {
  // Tuned or not, every stretch is shown once, just where it was drawn.
  claim result.fuses.size == network.stretches.size
  claim every i, stretch in network.stretches {
    result.fuses[i].from == network.joints[stretch.from]
      and result.fuses[i].to == network.joints[stretch.to]
      and result.fuses[i].length == stretch.length
      and result.fuses[i].drawn_fuel == stretch.length * stretch.drawn_thickness
  }

  claim if not is_tuned {
    every fuse in result.fuses { fuse.fuel == fuse.drawn_fuel }
  }

  // Every spot has a flare.
  claim result.flares.size == spots.size
  claim every i, place in spots { result.flares[i].place == place }

  // The burns and flares are those of the fire that the thicknesses on show would give.
  claim every fuse in result.fuses {
    if fuse.burn is some(burn) { burn.fuel == fuse.fuel }
  }

  claim every fuse in result.fuses {
    is_caught(network, fuel_in(result), start, fuse.from, fuse.burn?.from_tick)
      and is_caught(network, fuel_in(result), start, fuse.to, fuse.burn?.to_tick)
  }

  claim every flare in result.flares {
    is_caught(network, fuel_in(result), start, flare.place, flare.tick)
      and is_caught(network, fuel_as_drawn(network), start, flare.place, flare.drawn_tick)
  }

  // Without tuning, the finale is the last flare.
  claim if not is_tuned {
    result.finale == result.flares.filter_map(flare => flare.tick).max()
  }

  // With tuning, no other thicknesses would have more spots flare together.
  claim if is_tuned { is_unrivaled(result, network, start, spots) }

  // Either way, some spot flares at the finale, and there's only none if the fire reaches no spot.
  claim has_a_true_finale(result)

  drawn = fuel_as_drawn(network)
  source = joint_under(network, start) else {
    flares = spots.map(place => Flare { place, tick: none, drawn_tick: none })
    return Show {
      fuses: lay_out(network, drawn, List.filled(drawn.size, none)),
      flares,
      finale: none,
    }
  }

  drawn_fire = ignite(network, drawn, source)
  proof every_arrival_is_the_earliest(drawn_fire, network, drawn, source)
  var fuel = drawn
  var finale = spots.filter_map(place => arrival_at(network, drawn_fire, place)).max()
  if is_tuned {
    tuned = tune(network, source, spots.filter_map(place => network.joint_at(place)))
    fuel = tuned.fuel
    finale = tuned.finale
  }

  // The tuner only proposes thicknesses. Every time that's shown comes from burning them.
  blaze = ignite(network, fuel, source)
  flares = spots.map(place => Flare {
    place,
    tick: arrival_at(network, blaze, place),
    drawn_tick: arrival_at(network, drawn_fire, place),
  })

  show = Show {
    fuses: lay_out(network, fuel, burns_of(network, fuel, source, blaze)),
    flares,
    finale,
  }

  prove fuel_in(show) == fuel
  proof every_arrival_is_the_earliest(blaze, network, fuel, source)
  prove every i, fuse in show.fuses {
    network.joint_at(fuse.from) == network.stretches[i].from
      and network.joint_at(fuse.to) == network.stretches[i].to
  }

  prove every i, fuse in show.fuses {
    is_earliest(network, fuel, source, network.stretches[i].from, fuse.burn?.from_tick)
      and is_earliest(network, fuel, source, network.stretches[i].to, fuse.burn?.to_tick)
  }

  if is_tuned {
    proof the_tuner_is_shown_truly(show, network, start, source, spots, Tuning { fuel, finale })
  }

  show
}

spec fn is_unrivaled(show: Show, network: Network, start: Point?, spots: [Point]) -> Bool {
  every rival: Rival {
    if is_allowed(network, rival.fuel) {
      count_caught(network, rival, start, spots)
        <= show.flares.count(flare => flare.tick is not none and flare.tick == show.finale)
    }
  }
}

spec fn count_caught(network: Network, rival: Rival, start: Point?, spots: [Point]) -> Int {
  spots.count(place => is_caught(network, rival.fuel, start, place, some(rival.finale)))
}

spec fn has_a_true_finale(show: Show) -> Bool {
  if show.finale is none {
    every flare in show.flares { flare.tick is none }
  } else {
    any flare in show.flares { flare.tick == show.finale }
  }
}

spec fn fuel_in(show: Show) -> [Int] { show.fuses.map(fuse => fuse.fuel) }

// The place catches at this tick, which is when the earliest flame from the start can get there.
// The tick is none if no trail leads there, or if there's no salamander on a line.
spec fn is_caught(network: Network, fuel: [Int], start: Point?, place: Point, tick: Int?) -> Bool {
  if start is some(origin)
      and network.joint_at(origin) is some(source)
      and network.joint_at(place) is some(joint) {
    is_earliest(network, fuel, source, joint, tick)
  } else {
    tick is none
  }
}

pub fn Show.timing(self, flare: Flare) -> Timing {
  claim (result is :in_time) == (flare.tick is not none and flare.tick == @finale)
  claim match result {
    :in_time => true
    :early(ticks) => ticks > 0 and flare.tick is some(tick) and @finale == tick + ticks
    :late(ticks) => ticks > 0 and flare.tick is some(tick) and @finale == tick - ticks
    :unreached => flare.tick is none or @finale is none
  }

  (some(tick), some(finale)) = (flare.tick, @finale) else return :unreached
  if tick < finale {
    :early(finale - tick)
  } else if tick > finale {
    :late(tick - finale)
  } else {
    :in_time
  }
}

// When the last flame goes out, or 0 if nothing burns.
pub fn Show.last_tick(self) -> Int {
  claim every fuse in @fuses {
    if fuse.burn is some(burn) { burn.last_tick() <= result }
  }

  @fuses.filter_map(fuse => fuse.burn?.last_tick()).max() else 0
}

fn joint_under(network: Network, place: Point?) -> Int? { network.joint_at(try place) }

fn arrival_at(network: Network, blaze: Fire, place: Point) -> Int? {
  blaze.arrivals[try network.joint_at(place)]
}

fn burns_of(network: Network, fuel: [Int], source: Int, blaze: Fire) -> List<Burn?> {
  proved require is_spread(blaze, network, fuel, [source], [])
  claim result.size == network.stretches.size
  claim every i, burn in result { burn is none or burn?.fuel == fuel[i] }

  // A stretch burns if the fire gets to either end, and each end catches when its joint does.
  claim every i, stretch in network.stretches {
    result[i]?.from_tick == blaze.arrivals[stretch.from]
      and result[i]?.to_tick == blaze.arrivals[stretch.to]
  }

  List.filled_by(
    network.stretches.size,
    i => burn_between(
      blaze.arrivals[network.stretches[i].from],
      blaze.arrivals[network.stretches[i].to],
      fuel[i],
    ),
  )
}

fn burn_between(from_tick: Int?, to_tick: Int?, fuel: Int) -> Burn? {
  Burn { fuel, from_tick: try from_tick, to_tick: try to_tick }
}

fn lay_out(network: Network, fuel: [Int], burns: [Burn?]) -> List<Fuse> {
  claim result.size == network.stretches.size
  claim every i, fuse in result { fuel.get(i) == fuse.fuel and burns.get(i) == some(fuse.burn) }

  var fuses = List<Fuse>()
  for i, stretch in network.stretches {
    fuses.push(Fuse {
      from: network.joints[stretch.from],
      to: network.joints[stretch.to],
      length: stretch.length,
      drawn_fuel: stretch.length * stretch.drawn_thickness,
      fuel: fuel[i],
      is_bridge: stretch.is_bridge,
      burn: burns[i],
    })
  }

  fuses
}
