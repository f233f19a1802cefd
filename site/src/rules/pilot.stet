// A stand-in for a good player, who makes up their mind only ten times a second. The tests and
// slow/every_job.stet use it, and the page doesn't.
import ./flight { Flight }
import ./judge { line_up }
import ./marks { score }
import ./mending { next_step }
import ./order { Order }
import ./weather { meter, ticks_per_second }

// `presses` says whether the button was held in each tenth of a second.
pub data Attempt { presses: List<Bool>, score: Int }

fn wants_lift(flight: Flight, order: Order, ticks_ahead: Int) -> Bool {
  place = min(flight.stone.thickness() + order.weather.growth * ticks_ahead, order.thickness() - 1)
  side = if order.ice_at(place) == :cloudy { 1 } else { -1 }
  goal = order.weather.frost_line(place, flight.tick + ticks_ahead) + side * 700 * meter
  flight.altitude + flight.speed * 60 < goal
}

// In a repair, the pilot lets go until it's advised to climb.
fn fly(order: Order, ticks_ahead: Int, is_repair: Bool) -> Attempt {
  var flight = if is_repair { Flight.spoiled(order) } else { Flight(order) }
  var presses = List<Bool>(), is_diving = is_repair
  while not flight.is_too_heavy() {
    is_diving = is_diving and next_step(flight, order) != :climb
    is_held = not is_diving and wants_lift(flight, order, ticks_ahead)
    presses.push(is_held)
    for _ in 0..ticks_per_second / 10 { flight.advance(is_held) }
  }

  Attempt { presses, score: score(line_up(flight.stone.rings, order.rings)) }
}

// Like a person, the pilot takes a few tries to learn how early to turn in each storm.
pub fn best_attempt(order: Order, is_repair: Bool = false) -> Attempt {
  attempts = [70, 80, 90, 100, 110, 120].map(ticks_ahead => fly(order, ticks_ahead, is_repair))
  attempts.max_by(attempt => attempt.score) else panic("there were no attempts")
}

// This has more patience, and tries turning a tick earlier or later each time.
pub fn can_earn_three_stars(order: Order, is_repair: Bool) -> Bool {
  for change in 0..60 {
    if [95 + change, 94 - change].any(ahead => fly(order, ahead, is_repair).score >= 90) {
      return true
    }
  }

  false
}
