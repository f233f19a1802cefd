// Flies every order that a job could be, in any shift. That's nearly two million, so the gate
// leaves it out. Run `stet build slow/every_job.stet && tmp/every_job`.
import parallel
import /site/src/rules/drawn { steady_weathers }
import /site/src/rules/jobs
import /site/src/rules/order { Order }
import /site/src/rules/pilot
import /site/src/rules/rings { Ice, Thickness, alternating }
import /site/src/rules/weather { Weather }

// Each of `pattern`'s digits in base five chooses one ring's thickness.
fn order_with(weather: Weather, first: Ice, ring_count: Int, pattern: Int) -> Order {
  var thicknesses = List<Thickness>()
  for digit in 0..ring_count - 1 {
    thicknesses.push((5 + pattern / 5.pow(digit) % 5) * 100 * weather.growth)
  }

  thicknesses.push(800 * weather.growth)
  Order { id: "", title: "", patron: "", note: "", weather, rings: alternating(first, thicknesses) }
}

fn count_out_of_reach(weather: Weather, first: Ice, ring_count: Int, is_repair: Bool) -> Int {
  orders = List.filled_by(5.pow(ring_count - 1), at => order_with(weather, first, ring_count, at))
  missed = parallel.filter(orders, order => not pilot.can_earn_three_stars(order, is_repair))
  for order in missed {
    thicknesses = order.rings.map(ring => "{ring.thickness}").join(" ")
    Console.print("{weather.name}, {first.name} first, {thicknesses}, repair: {is_repair}")
  }

  missed.size
}

fn main() -> u8 {
  // After the twelfth, no job is of a new kind.
  kinds = Set.of(List.filled_by(12, i => (jobs.ring_count(i + 1), jobs.is_repair(i + 1))))
  var missed = 0
  for (ring_count, is_repair) in kinds {
    for weather in steady_weathers {
      for first in Ice.all {
        missed += count_out_of_reach(weather, first, ring_count, is_repair)
      }
    }
  }

  Console.print("Three stars were out of the pilot's reach in {missed} jobs.")
  if missed == 0 { 0 } else { 1 }
}
