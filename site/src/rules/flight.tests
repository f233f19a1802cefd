import ./rings { Ring, clear, cloudy }
import ./weather { ticks_per_second }

fn flight_for(rings: List<Ring>, weather: Weather = :calm) -> Flight {
  Flight(Order { id: "", title: "", patron: "", note: "", weather, rings })
}

fn Flight.fly(edit self, seconds: Int, is_held: Bool = false) {
  for _ in 0..seconds * ticks_per_second { @advance(is_held) }
}

test "the seed starts in the air for the first ring" (weather: Weather) {
  expect flight_for([clear(9000)], weather: weather).air() == :wet
  expect flight_for([cloudy(9000)], weather: weather).air() == :cold
}

test "holding lifts the stone into cold air, and letting go drops it until it melts away" {
  var flight = flight_for([clear(20_000)])
  flight.fly(3, is_held: true)
  expect flight.altitude == ceiling and flight.stone.thickness() == 3600
  expect flight.stone.rings.map(ring => ring.ice) == [:clear, :cloudy]

  flight.fly(2)
  expect flight.stone.rings.map(ring => ring.ice) == [:clear, :cloudy, :clear]

  flight.fly(4)
  expect flight.has_melted_away()
}

test "a heavier stone climbs more slowly" {
  var light = flight_for([clear(20_000)]), heavy = flight_for([clear(1300)])
  light.fly(1, is_held: true)
  heavy.fly(1, is_held: true)
  expect 0 < heavy.speed < light.speed
}

type Presses = List<(Bool, u8)> where it.size <= 20

test "whatever came before, holding ends in a stone of the order's size" (
  weather: Weather,
  presses: Presses,
) {
  var flight = flight_for([clear(3001), cloudy(4000)], weather: weather)
  for (is_held, ticks) in presses {
    for _ in 0..ticks { flight.advance(is_held) }
  }

  flight.fly(12, is_held: true)
  expect flight.is_too_heavy() and flight.stone.thickness() == 7001
}
