fn Shift.work(edit self, seconds: Int, score: Score) -> (Int, F64) {
  @spend(seconds * 240)
  @settle(score, [])
  (@crowns(), F64(@ticks_left()) / 240.0)
}

test "a good job, a failed one and a repair earn 960 crowns, and leave 58 seconds" {
  var shift = Shift("a", 77)
  expect shift.work(9, 80) == (240, 63.0)
  expect shift.work(10, 49) == (240, 53.0)
  expect shift.work(11, 90) == (960, 58.0)
  expect shift.ledger.map(entry => entry.crowns()) == [240, 0, 720]
}

fn gains(job: JobNumber, score: Score) -> (Int, Int) {
  entry = Entry { job, score, rings: [] }
  (entry.crowns(), entry.seconds())
}

test gains {
  1, 49  => (0, 0)
  1, 50  => (150, 8)
  2, 74  => (222, 8)
  4, 75  => (300, 12)
  5, 89  => (445, 12)
  3, 31  => (0, 0)
  3, 100 => (800, 16)
  12, 90 => (1440, 16)
  13, 90 => (720, 16)
}

test "the storm has no cap" {
  var shift = Shift("a", 77)
  for _ in 0..100 { _ = shift.work(1, 100) }
  expect shift.ticks_left() == 1560 * 240
}

test "saved books that don't add up can't be read" {
  var shift = Shift("a", 77)
  _ = shift.work(9, 80)
  saved = json.encode(shift)
  expect json.try_decode<Shift>(saved) == shift

  // With what it has earned, this shift has had 17,280 ticks.
  (sound, damaged) = each(
    ("2160", "17281"),
    ("2160", "-1"),
    ("77", "0"),
    ("80", "101"),
    (`"job":1`, `"job":2`),
    ("ticks_flown", "ticks"),
    ("ledger", "book"),
  )
  expect json.try_decode<Shift>(saved.replace(sound, damaged)) is none
}
