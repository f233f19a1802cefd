import ./jobs { JobNumber, ShiftNumber, order_for }
import ./judge { line_up }
import ./marks { score }
import ./rings { clear, cloudy }
import ./round { Round, trail_spacing }
import ./stone { Stone }

// The third job of shift 1397.
const wanted = order_for(1397, 3)

expect wanted.rings == [clear(4000), cloudy(3000), clear(3500), cloudy(4000)]

fn arrival() -> Stone { Round.spoiled(wanted).flight.stone }

fn score_after_growing(take stone: Stone, rings: [Ring]) -> Int {
  for ring in rings { stone.grow(ring.ice, ring.thickness) }
  score(line_up(stone.rings, wanted.rings))
}

test "a repair of four rings arrives with one sound ring, and a crust of twelve" {
  expect arrival().rings == alternating(:clear, [4000] + List.filled(12, 100))
  expect arrival().thickness() == 5200
}

test "a repair that begins with cloudy ice has two sound rings" {
  order = Order { ..wanted, rings: alternating(:cloudy, [2500, 3000, 3500, 4500, 4000]) }
  expect spoiled_rings(order) == alternating(:cloudy, [2500, 3000] + List.filled(15, 100))
}

test "any job's stone can be spoiled, and then waits in wet air" (
  shift: ShiftNumber,
  job: JobNumber,
) {
  round = Round.spoiled(order_for(shift, job))
  expect round.phase == :waiting and round.flight.air() == :wet
}

test "growing over the crust scores 31" {
  expect score_after_growing(arrival(), [cloudy(1800), clear(3500), cloudy(4000)]) == 31
}

test "melting back to 3 mm leaves one clear ring, from which the stone can score 100" {
  var stone = arrival()
  stone.melt(2200)
  expect stone.rings == [clear(3000)]
  expect score_after_growing(stone, [clear(1000), cloudy(3000), clear(3500), cloudy(4000)]) == 100
}

fn dived_for(seconds: F64) -> Round {
  var round = Round.spoiled(wanted)
  round.press()
  round.pass(seconds, false)
  round
}

test "a repair that melts away becomes a plain seed" {
  round = dived_for(20.0)
  expect round.phase == :melted and round.flight == Round(wanted).flight
  expect not round.is_spoiled and round.trail_start == 0
}

test "a stone that climbs out too soon is still spoiled" {
  (seconds, keeps_crust) = each((1.3, true), (2.2, false))
  var round = dived_for(seconds)
  expect round.is_spoiled and round.flight.air() == :warm
  round.pass(1.5, true)
  expect round.flight.air() == :wet and round.is_spoiled == keeps_crust
  expect round.flight.stone.rings.has(cloudy(100)) == keeps_crust
}

test "a repair's trail covers only the ice that the player has grown" {
  round = dived_for(0.5)
  expect round.trail_start * trail_spacing == 5220 and round.trail.size == 10
}
