// Each day has one more order, which is the same for everyone.
import random
import time { Date }
import ./drawn { draw_order, draw_weather }
import ./order { Order }

const note = "I need it today. Tomorrow I shall want something else."

pub fn order_for(date: Date) -> Order {
  var rng = random.new(date.day_number())
  weather = draw_weather(edit rng)
  ring_count = rng.between(5, 8)
  draw_order(edit rng, weather, ring_count, "daily-{date}", note)
}
