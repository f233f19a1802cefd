fn record(number: ShiftNumber, crowns: Int) -> Record {
  Record { id: "{number}", number, crowns, date: Date.from_day_number(20_800) }
}

// The shifts are numbered from 1, in the order that they end.
fn after_shifts(totals: [Int]) -> Records {
  var records = Records()
  for i, crowns in totals { records.offer(record(i + 1, crowns)) }
  records
}

fn Records.listed(self) -> Text {
  @best.map(kept => "{kept.crowns} by {kept.number}").join(", ")
}

test "a tie goes below the earlier total, and a sixth isn't kept" {
  expect after_shifts([900, 800, 780, 500, 400, 780, 500]).listed()
    == "900 by 1, 800 by 2, 780 by 3, 780 by 6, 500 by 4"
}

expect after_shifts([0]).best.is_empty()

test "a shift that's offered again isn't recorded again" {
  var records = after_shifts([240])
  records.offer(record(1, 960))
  expect records.listed() == "240 by 1"
}

test "the records are the first five of a stable sort, and read back the same" (draws: List<u8>) {
  totals = draws.map(draw => Int(draw) % 8)
  all = List.filled_by(totals.size, i => record(i + 1, totals[i]))
  var expected = all.filter(one => one.crowns > 0).sorted_by(one => -one.crowns)
  expected.truncate(5)
  expect after_shifts(totals).best == expected
  expect read_records(json.encode(after_shifts(totals)))?.best == expected
}

test "a damaged record costs none of the others" {
  saved = json.encode(after_shifts([900, 800, 780]))
  expect read_records(saved.replace("800", each("-800", "null")))?.listed() == "900 by 1, 780 by 3"
}
