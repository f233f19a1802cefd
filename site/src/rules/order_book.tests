import ./marks { stars }
import ./pilot
import ./flight { Flight }
import ./judge { line_up }

expect Set.of(orders.map(order => order.id)).size == orders.size

test "every order can be filled with three stars" {
  for order in orders { expect stars(pilot.best_attempt(order).score) == 3 }
}

test "no order is filled by holding the button throughout" {
  for order in orders {
    var flight = Flight(order)
    while not flight.is_too_heavy() { flight.advance(true) }
    expect stars(marks.score(line_up(flight.stone.rings, order.rings))) == 0
  }
}

test "an order wants each ring's ice up to that ring's outer edge" {
  wanted = [0, 3999, 4000, 8999, 9000].map(place => orders[0].ice_at(place))
  expect wanted == [:clear, :clear, :cloudy, :cloudy, none]
}
