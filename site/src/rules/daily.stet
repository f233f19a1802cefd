// Each day has one more order, which is the same for everyone.
import random
import time { Date }
import ./order { Order }
import ./rings { Ice, Thickness, alternating }
import ./weather { Weather }

const titles: List<Text> = [
  "A Chess Pawn", "A Croquet Ball", "A Coat Button", "A Crystal Ball", "A Paperweight",
  "A Lighthouse Lens", "A Gobstopper",
]

const patrons: List<Text> = [
  "a passing comet",
  "the North Wind",
  "a lost balloonist",
  "the Under-Clerk of Sleet",
  "an anonymous goose",
]

// In gusts or a moving swell, a random pattern can ask a heavy stone to climb against the wind.
const steady_weathers: List<Weather> = [:calm, :shallow, :billowing, :cloudburst, :moonless]

pub fn order_for(date: Date) -> Order {
  var rng = random.new(date.day_number())
  weather = steady_weathers[rng.below(steady_weathers.size)]

  // Each ring takes 500 to 900 ticks to grow, however fast the ice gathers.
  var thicknesses = List<Thickness>()
  for _ in 0..rng.between(4, 7) { thicknesses.push(rng.between(5, 9) * 100 * weather.growth) }

  // A stone is sluggish by the end, so its last ring is a wide one.
  thicknesses.push(800 * weather.growth)
  Order {
    id: "daily-{date}",
    title: titles[rng.below(titles.size)],
    patron: patrons[rng.below(patrons.size)],
    note: "I need it today. Tomorrow I shall want something else.",
    weather,
    rings: alternating(Ice.all[rng.below(2)], thicknesses),
  }
}
