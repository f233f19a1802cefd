// Orders that are drawn at random, for the order of the day and for a shift's jobs.
import random { Rng }
import ./order { Order }
import ./rings { Ice, Thickness, alternating }
import ./weather { Weather }

const titles: List<Text> = [
  "A Chess Pawn", "A Croquet Ball", "A Coat Button", "A Crystal Ball", "A Paperweight",
  "A Lighthouse Lens", "A Gobstopper",
]

const patrons: List<Text> = [
  "a passing comet",
  "the North Wind",
  "a lost balloonist",
  "the Under-Clerk of Sleet",
  "an anonymous goose",
]

// In gusts or a moving swell, a random pattern can ask a heavy stone to climb against the wind.
pub const steady_weathers: List<Weather> = [:calm, :shallow, :billowing, :cloudburst, :moonless]

pub fn draw_weather(edit rng: Rng) -> Weather { steady_weathers[rng.below(steady_weathers.size)] }

pub fn draw_order(edit rng: Rng, weather: Weather, ring_count: Int, id: Str, note: Str) -> Order {
  require ring_count > 0
  claim result.rings.size == ring_count

  // Each ring takes 500 to 900 ticks to grow, however fast the ice gathers.
  var thicknesses = List<Thickness>()
  for _ in 1..ring_count { thicknesses.push((5 + rng.below(5)) * 100 * weather.growth) }

  // A stone is sluggish by the end, so its last ring is a wide one.
  thicknesses.push(800 * weather.growth)
  Order {
    id,
    title: titles[rng.below(titles.size)],
    patron: patrons[rng.below(patrons.size)],
    note,
    weather,
    rings: alternating(Ice.all[rng.below(2)], thicknesses),
  }
}
