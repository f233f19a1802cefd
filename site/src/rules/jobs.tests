import ./rings { alternating }

const first_jobs: List<JobNumber> = [1, 2, 3, 4, 5, 6, 7, 8, 9, 10, 11, 12, 13]

expect first_jobs.filter(job => is_repair(job)) == [3, 6, 9, 12]

test "every second job orders one more ring, up to eight" (shift: ShiftNumber) {
  expect first_jobs.map(job => Int(order_for(shift, job).rings.size))
    == [3, 3, 4, 4, 5, 5, 6, 6, 7, 7, 8, 8, 8]
}

test "shift 77 always has these jobs" {
  expect order_for(77, 1).weather == :billowing and order_for(77, 2).weather == :moonless
  expect order_for(77, 1).rings == alternating(:clear, [3500, 4500, 4000])
  expect order_for(77, 2).rings == alternating(:clear, [4000, 4500, 4000])
  expect order_for(78, 1).rings != order_for(77, 1).rings
}

test "any job is drawn as the order of the day is" (shift: ShiftNumber, job: JobNumber) {
  order = order_for(shift, job)
  ticks = order.rings.map(ring => ring.thickness / order.weather.growth)
  expect order.weather.gusts == 0 and order.weather.roll == 0
  expect ticks.all(count => count is 500 | 600 | 700 | 800 | 900) and ticks.last() == 800
}

test read_shift_number {
  "1"                    => 1
  " 77 "                 => 77
  "9999"                 => 9999
  "0"                    => none
  "10000"                => none
  "7.5"                  => none
  "-7"                   => none
  "1e3"                  => none
  "99999999999999999999" => none
}
