import ./jobs { JobNumber, ShiftNumber, is_repair, order_for }
import ./pilot

// This job begins with 4 mm of clear ice, in calm weather.
expect melt_mark(order_for(1397, 3)) == 3000

fn expect_advice_to_mend(order: Order, ticks_late: Int) {
  var flight = Flight.spoiled(order)
  while next_step(flight, order) != :climb { flight.advance(false) }
  for _ in 0..ticks_late { flight.advance(false) }
  while flight.air() == :warm {
    expect next_step(flight, order) == :climb
    flight.advance(true)
  }

  expect flight.stone.thickness() <= melt_mark(order)
  expect flight.stone.rings.size == if order.rings[0].ice == :clear { 1 } else { 2 }
}

type TicksLate = Int where 0 <= it <= 60

test "climbing when told, or up to a quarter of a second late, takes off just the crust" (
  shift: ShiftNumber,
  ticks_late: TicksLate,
) {
  expect_advice_to_mend(order_for(shift, each(3, 6, 9, 12)), ticks_late)
}

test "the advice to climb isn't taken back when the stone hits the bottom of the cloud" {
  expect_advice_to_mend(order_for(2430, 3), 60)
  expect_advice_to_mend(order_for(4492, 3), 7)
}

// slow/every_job.stet tries them all.
test "a job can earn three stars, even if it's a repair" (shift: ShiftNumber, job: JobNumber) {
  expect pilot.can_earn_three_stars(order_for(shift, job), is_repair(job))
}
