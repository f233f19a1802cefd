// What the page says.
import ./rules/jobs { is_repair }
import ./rules/marks { Score, star_scores, stars }
import ./rules/mending { Step, next_step }
import ./rules/order { Order }
import ./rules/order_book { orders, position_of }
import ./rules/rings { Ice, Ring }
import ./rules/round { Round }
import ./rules/shift { Entry }
import ./rules/weather { Air, ticks_per_second }
import ./rules/work { Work }

// This is for a whole stone, which may have no ice. For a ring, use `thickness`.
pub fn millimeters(microns: Int, places: Int = 1) -> Text {
  (F64(microns) / 1000.0).to_fixed(places)
}

// A ring that would read as zero gets more places. Three show a micron, which is the thinnest.
pub fn thickness(ring: Ring, places: Int = 1) -> Text {
  figure = millimeters(ring.thickness, places)
  if figure == millimeters(0, places) { thickness(ring, places + 1) } else { figure }
}

pub fn pattern(rings: [Ring]) -> Text {
  rings.map(ring => "{thickness(ring)} mm {ring.ice.name}").join(", then ")
}

// What the canvas shows, for a screen reader.
pub fn picture(round: Round) -> Text {
  if round.phase != :judged { return "A hailstone in a thundercloud, under an ice citadel" }
  "The sliced stone has {pattern(round.flight.stone.rings)}."
}

pub fn docket(order: Order) -> Text {
  number =
    position_of(order.id).map(at => "Order {at + 1} of {orders.size}") else "Order of the day"
  "{number} · {order.weather.name}"
}

pub fn heading(work: Work) -> Text {
  (some(shift), some(job)) = (work.shift, work.job()) else return docket(work.round.order)
  kind = if is_repair(job) { " · repair" } else { "" }
  "Shift {shift.number}{kind} · {work.round.order.weather.name}"
}

// This rounds up, so that it reads 0.0 only once the storm is spent.
pub fn storm(ticks: Int) -> Text {
  tenths = (ticks * 10).ceil_div(ticks_per_second)
  "{tenths / 10}.{tenths % 10} s"
}

pub fn advice(round: Round) -> Text {
  (flight, order) = (round.flight, round.order)
  place = flight.stone.thickness()
  in_a_second = place + order.weather.growth * ticks_per_second
  match round.phase {
    :waiting if round.is_spoiled => "Spoiled! Tap, then let go to dive and melt it."
    :waiting => "Hold to rise, let go to sink, tap to hover. Space works too."
    :paused => "Paused. Hold to carry on."
    :melted => "It melted to a raindrop! Hold to launch a new seed."
    :flying if round.is_spoiled => repair_coaching(next_step(flight, order))
    :flying => coaching(flight.air(), order.ice_at(place), order.ice_at(in_a_second))
    :dropped | :judged => "Too heavy to lift. Down it goes!"
    :lost => "The storm has died, and the stone is lost."
  }
}

table repair_coaching(step: Step) -> Str {
  :dive  => "Dive! Let go to melt off the crust."
  :melt  => "Melt back to the mark. Get ready to climb."
  :climb => "Climb now! Hold to rise."
}

table coaching(air: Air, wanted_now: Ice?, wanted_soon: Ice?) -> Str {
  :warm | _             | _                     => "Melting! The newest ring goes first."
  :cold | some(:cloudy) | some(:clear)          => "Clear ice is next. Get ready to sink."
  :wet  | some(:clear)  | some(:cloudy)         => "Cloudy ice is next. Get ready to rise."
  :cold | some(:clear)  | some(:clear) or none  => "Too high. Let go for clear ice."
  :wet  | some(:cloudy) | some(:cloudy) or none => "Too low. Hold for cloudy ice."
  :cold | _             | _                     => "Gathering cloudy ice."
  :wet  | _             | _                     => "Gathering clear ice."
}

pub fn judgment(score: Score) -> Str {
  if score == 100 { return "Flawless" }
  match stars(score) {
    0 => "Back to the cloud"
    1 => "It will do"
    2 => "Fine work"
    else => "A masterpiece"
  }
}

pub fn next_goal(score: Score) -> Text {
  needed = star_scores.first_where(bar => bar > score) else return "That's all three stars."
  if stars(score) == 0 {
    "It takes {needed} to fill the order."
  } else {
    "The next star is at {needed}."
  }
}

pub fn gains(entry: Entry) -> Text {
  if stars(entry.score) == 0 { return "No star, so no crowns or storm." }
  "+{entry.crowns().with_commas()} crowns, +{entry.seconds()} s of storm"
}
