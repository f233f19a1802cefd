import ./order_book { orders }

fn started() -> Round {
  var round = Round(orders[1])
  round.press()
  round
}

test "nothing moves before the first press, or during a pause" {
  var round = Round(orders[1])
  round.pass(5.0, false)
  round.press()
  round.pass(1.0, true)
  round.pause()
  round.pass(5.0, true)
  expect round.flight.stone.thickness() == 1200
}

test "the frame rate makes no difference to the stone" {
  rate = each(30, 60, 75, 144)
  var round = started(), at_once = started()
  for _ in 0..rate * 2 { round.pass(1.0 / F64(rate), true) }
  at_once.pass(2.0, true)
  expect round.flight == at_once.flight and round.trail.size == 40
}

test "a stone that melts away gives way to a new seed, which waits" {
  var round = started()
  round.pass(20.0, false)
  expect round.phase == :melted and round.flight == Flight(orders[1]) and round.trail.is_empty()
}

test "a heavy stone drops and is judged, whatever is pressed meanwhile" {
  var round = started()
  round.pass(10.0, true)
  round.pause()
  round.press()
  round.pass(2.9, true)
  expect round.phase == :dropped
  round.pass(0.2, false)
  expect round.phase == :judged and round.flight.stone.thickness() == 11_500
}

test "a lost stone falls away for three seconds, and never drops or flies again" {
  var round = started()
  round.pass(1.0, true)
  round.lose()
  round.press()
  round.pass(2.9, true)
  expect round.is_lost() and not round.has_fallen_away()
  round.pass(0.2, true)
  expect round.has_fallen_away() and not round.has_dropped() and not round.can_fly()
}

test "the trail crosses a moving frost line just where the ice changes" {
  var round = Round(orders[9])
  round.press()
  round.pass(3.0, true)
  crossing = round.trail.find_where(height => height >= 0) else panic("it never crossed")
  expect (crossing * trail_spacing - round.flight.stone.rings[0].thickness).abs() <= trail_spacing
}

type Move = press | pause | pass(tenths: Tenths, is_held: Bool)
type Tenths = Int where 0 <= it <= 40
type Moves = List<Move> where it.size <= 12

test "a round's stone is the one that a bare flight makes from the same presses" (moves: Moves) {
  var round = started(), flight = Flight(orders[1]), is_running = true
  for move in moves + [:press, :pass(40, true)] {
    match move {
      :press => {
        round.press()
        is_running = true
      }
      :pause => {
        round.pause()
        is_running = false
      }
      :pass(tenths, is_held) => {
        round.pass(F64(tenths) / 10.0, is_held)
        for _ in 0..tenths * 24 {
          if is_running { flight.advance(is_held) }
          if flight.has_melted_away() {
            flight = Flight(orders[1])
            is_running = false
          }
        }
      }
    }

    expect round.flight == flight
  }
}
