// Everything that happens when a sketch is lit, worked out ahead so that any moment can be shown.
import ./burn { Burn }
import ./fire { Fire, fuel_as_drawn, ignite, is_fuel_for, is_spread }
import ./network { Network }
import ./point { Point }
import ./stroke { thickest, thinnest }
import ./tuning { tune }

// At this rate, a flame crosses the floor in six seconds along a line that's 5 thick.
pub const ticks_per_second = 10_000

// A stretch as it's shown. It has no burn if the fire never reaches it.
pub data Fuse {
  from: Point,
  to: Point,
  length: Int,
  drawn_fuel: Int,
  fuel: Int,
  is_bridge: Bool,
  burn: Burn?,
} where length * thinnest <= fuel <= length * thickest

pub fn Fuse.thickness(self) -> F64 { F64(@fuel) / F64(@length) }

pub type Timing = in_time | early(ticks: Int) | late(ticks: Int) | unreached

// A marked spot, with the tick at which it flares, and the one at which it would without tuning.
pub data Flare { place: Point, tick: Int?, drawn_tick: Int? }

pub data Show { fuses: List<Fuse>, flares: List<Flare>, finale: Int? }

pub fn Show.new(network: Network, start: Point?, spots: [Point], is_tuned: Bool) -> Show {
  // Tuned or not, every stretch is shown once, just where it was drawn.
  claim result.fuses.size == network.stretches.size
  claim every i, stretch in network.stretches {
    result.fuses[i].from == network.joints[stretch.from]
      and result.fuses[i].to == network.joints[stretch.to]
  }

  drawn = fuel_as_drawn(network)
  source = joint_under(network, start) else {
    flares = spots.map(place => Flare { place, tick: none, drawn_tick: none })
    return Show {
      fuses: lay_out(network, drawn, List.filled(drawn.size, none)),
      flares,
      finale: none,
    }
  }

  drawn_fire = ignite(network, drawn, source)
  var fuel = drawn
  var finale = spots.filter_map(place => arrival_at(network, drawn_fire, place)).max()
  if is_tuned {
    tuned = tune(network, source, spots.filter_map(place => network.joint_at(place)))
    fuel = tuned.fuel
    finale = tuned.finale
  }

  // The tuner only proposes thicknesses. Every time that's shown comes from burning them.
  if not is_fuel_for(network, fuel) { panic("the tuner left a stretch with no fuel") }
  blaze = ignite(network, fuel, source)
  flares = spots.map(place => Flare {
    place,
    tick: arrival_at(network, blaze, place),
    drawn_tick: arrival_at(network, drawn_fire, place),
  })

  Show { fuses: lay_out(network, fuel, burns_of(network, fuel, source, blaze)), flares, finale }
}

pub fn Show.timing(self, flare: Flare) -> Timing {
  claim (result is :in_time) == (flare.tick is not none and flare.tick == @finale)

  (some(tick), some(finale)) = (flare.tick, @finale) else return :unreached
  if tick < finale {
    :early(finale - tick)
  } else if tick > finale {
    :late(tick - finale)
  } else {
    :in_time
  }
}

// When the last flame goes out, or 0 if nothing burns.
pub fn Show.last_tick(self) -> Int {
  @fuses.filter_map(fuse => fuse.burn?.last_tick()).max() else 0
}

fn joint_under(network: Network, place: Point?) -> Int? { network.joint_at(try place) }

fn arrival_at(network: Network, blaze: Fire, place: Point) -> Int? {
  blaze.arrivals[try network.joint_at(place)]
}

fn burns_of(network: Network, fuel: [Int], source: Int, blaze: Fire) -> List<Burn?> {
  proved require is_spread(blaze, network, fuel, [source], [])
  claim result.size == network.stretches.size

  // A stretch burns if the fire gets to either end, and each end catches when its joint does.
  claim every i, stretch in network.stretches {
    result[i]?.from_tick == blaze.arrivals[stretch.from]
      and result[i]?.to_tick == blaze.arrivals[stretch.to]
  }

  List.filled_by(
    network.stretches.size,
    i => burn_between(
      blaze.arrivals[network.stretches[i].from],
      blaze.arrivals[network.stretches[i].to],
      fuel[i],
    ),
  )
}

fn burn_between(from_tick: Int?, to_tick: Int?, fuel: Int) -> Burn? {
  Burn { fuel, from_tick: try from_tick, to_tick: try to_tick }
}

fn lay_out(network: Network, fuel: [Int], burns: [Burn?]) -> List<Fuse> {
  var fuses = List<Fuse>()
  for i, stretch in network.stretches {
    fuses.push(Fuse {
      from: network.joints[stretch.from],
      to: network.joints[stretch.to],
      length: stretch.length,
      drawn_fuel: stretch.length * stretch.drawn_thickness,
      fuel: fuel[i],
      is_bridge: stretch.is_bridge,
      burn: burns[i],
    })
  }

  fuses
}
