// A stand-in for a good player, who makes up their mind only ten times a second.
import ./flight { Flight }
import ./judge { line_up }
import ./marks { score }
import ./order { Order }
import ./weather { meter, ticks_per_second }

// `presses` says whether the button was held in each tenth of a second.
pub data Attempt { presses: List<Bool>, score: Int }

fn wants_lift(flight: Flight, order: Order, ticks_ahead: Int) -> Bool {
  place = min(flight.stone.thickness() + order.weather.growth * ticks_ahead, order.thickness() - 1)
  side = if order.ice_at(place) == :cloudy { 1 } else { -1 }
  goal = order.weather.frost_line(place, flight.tick + ticks_ahead) + side * 700 * meter
  flight.altitude + flight.speed * 60 < goal
}

fn fly(order: Order, ticks_ahead: Int) -> Attempt {
  var flight = Flight(order), presses = List<Bool>()
  while not flight.is_too_heavy() {
    is_held = wants_lift(flight, order, ticks_ahead)
    presses.push(is_held)
    for _ in 0..ticks_per_second / 10 { flight.advance(is_held) }
  }

  Attempt { presses, score: score(line_up(flight.stone.rings, order.rings)) }
}

// Like a person, the pilot takes a few tries to learn how early to turn in each storm.
pub fn best_attempt(order: Order) -> Attempt {
  attempts = [70, 80, 90, 100, 110, 120].map(ticks_ahead => fly(order, ticks_ahead))
  attempts.max_by(attempt => attempt.score) else panic("there were no attempts")
}
