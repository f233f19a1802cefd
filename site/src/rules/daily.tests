import ./marks { stars }
import ./pilot
import ./rings { alternating }

fn day(number: Int) -> Date { Date.from_day_number(20_800 + number) }

expect order_for(day(0)) == order_for(day(0))
expect order_for(day(0)).rings != order_for(day(1)).rings

test "a day keeps the order that its stones were saved for" {
  order = order_for(day(1))
  expect order.title == "A Coat Button" and order.weather == :billowing
  expect order.rings == alternating(:cloudy, [2500, 3500, 3000, 3000, 3000, 4000])
}

test "any date has an order" (date: Date) { expect 5 <= order_for(date).rings.size <= 8 }

test "each of a hundred days' orders can be filled with three stars" {
  set_time_limit(120s)
  scores = List.filled_by(100, number => pilot.best_attempt(order_for(day(number))).score)
  expect scores.filter(score => stars(score) < 3) == []
}
