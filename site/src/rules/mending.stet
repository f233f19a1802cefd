// How to get a repair's crust off, which the picture and the advice both go by.
import ./flight { Flight }
import ./order { Order }
import ./repair { sound_thickness }

pub type Step = dive | melt | climb

// A young stone in a full updraft climbs about this many meters a tick.
const climbing_speed = 20

// A player may take up to a quarter of a second to follow the advice.
const reaction_ticks = 60
const ticks_between_tries = 15

// Each try has to pass the mark by this many microns, which covers the moments between them.
const margin = 100

// The place to melt back to. It's beneath the crust, since the stone gathers clear ice again on its
// way up through the wet air.
pub fn melt_mark(order: Order) -> Int {
  claim result < sound_thickness(order)

  weather = order.weather
  sound_thickness(order) - (weather.frost - weather.thaw) / climbing_speed * weather.growth
}

// A stone is slow to turn, so it has to start climbing well before it's at the mark.
pub fn next_step(flight: Flight, order: Order) -> Step {
  if flight.air() != :warm { return :dive }
  mark = melt_mark(order)
  if left_after_climbing(flight, 0) > mark { return :melt }
  if flight.updraft > 0 { return :climb }

  // The bottom of the cloud stops a dive short, so a later climb can melt less than a prompt one.
  // Each tick tries the same moments as the last did, so that the advice doesn't waver.
  soonest = (-flight.tick).floor_mod(ticks_between_tries)
  for delay in 0..=reaction_ticks by ticks_between_tries {
    if left_after_climbing(flight, soonest + delay) > mark - margin { return :melt }
  }

  :climb
}

// How thick the stone would come out of the warm air, if it were let go for a while and then held.
fn left_after_climbing(start: Flight, delay: Int) -> Int {
  var flight = copy start
  for _ in 0..delay { flight.advance(false) }
  while flight.air() == :warm and not flight.is_too_heavy() { flight.advance(true) }
  flight.stone.thickness()
}
