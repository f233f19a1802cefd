fn record(number: ShiftNumber, crowns: Int) -> Record {
  Record { id: "{number}", number, crowns, date: Date.from_day_number(20_800) }
}

// The shifts are numbered from 1, in the order that they end.
fn endings_with(totals: [Int]) -> List<Record> {
  List.filled_by(totals.size, i => record(i + 1, totals[i]))
}

fn after_shifts(totals: [Int]) -> Records {
  var records = Records()
  for ending in endings_with(totals) { records.enter(ending) }
  records
}

// This is the model. It's given every shift's last ending, in the order that they came.
fn five_best(endings: [Record]) -> List<Record> {
  var ranked = endings.filter(one => one.crowns > 0).sorted_by(one => -one.crowns)
  ranked.truncate(5)
  ranked
}

fn Records.listed(self) -> Text {
  @best.map(kept => "{kept.crowns} by {kept.number}").join(", ")
}

test "a tie goes below the earlier total, and a sixth isn't kept" {
  expect after_shifts([900, 800, 780, 500, 400, 780, 500]).listed()
    == "900 by 1, 800 by 2, 780 by 3, 780 by 6, 500 by 4"
}

expect after_shifts([0]).best.is_empty()

test "the records are the first five of a stable sort, and read back the same" (draws: List<u8>) {
  totals = draws.map(draw => Int(draw) % 8)
  expected = five_best(endings_with(totals))
  expect after_shifts(totals).best == expected
  expect read_records(json.encode(after_shifts(totals)))?.best == expected
}

test "a damaged record costs none of the others" {
  saved = json.encode(after_shifts([900, 800, 780]))
  expect read_records(saved.replace("800", each("-800", "null")))?.listed() == "900 by 1, 780 by 3"
}

test "a damaged save that lists a shift twice is read with just the first of them" {
  twice: List<Record> = [record(1, 240), record(1, 960)]
  saved = "\{\"best\": {json.encode(twice)}}"
  expect read_records(saved)?.listed() == "240 by 1"
}

test "without one of the five, the total that it pushed out is back, even from a save" {
  saved = json.encode(after_shifts([900, 800, 700, 500, 500, 750, 500]))
  expect read_records(saved)?.without("6").listed()
    == "900 by 1, 800 by 2, 700 by 3, 500 by 4, 500 by 5"
}

test "a shift that ends again has one record, which is never a lower one" {
  (crowns, expected) =
    each((960, "960 by 1, 240 by 2"), (240, "240 by 2, 240 by 1"), (150, "240 by 1, 240 by 2"))
  var records = after_shifts([240, 240])
  records.enter(record(1, crowns))
  expect records.listed() == expected
}

test "records that were saved with no runner-up still open" {
  saved = `{"best":[{"id":"a","number":77,"crowns":240,"date":"2027-03-01"}]}`
  expect read_records(saved)?.listed() == "240 by 77"
}

test "a damaged runner-up costs none of the five" {
  saved = json.encode(after_shifts([900, 800, 700, 600, 500, 444]))
  expect read_records(saved.replace("444", each("-444", "null")))?.without("1").listed()
    == "800 by 2, 700 by 3, 600 by 4, 500 by 5"
}

test "each shift counts by its last ending, however often it goes back" (shifts: List<List<u8>>) {
  var records = Records(), endings = List<Record>()
  for i, stints in shifts {
    others = five_best(endings)
    var total = record(i + 1, 0)
    for gain in stints {
      total.crowns += Int(gain) % 3
      records.enter(total)
      records = read_records(json.encode(records)) else panic("the records can't be read")
      expect records.best == five_best(endings + [total])
      expect records.without(total.id).best == others
    }

    endings.push(total)
  }
}

test "a shift can go back after others have ended" (draws: List<u8>, which: u8) {
  totals = draws.map(draw => Int(draw) % 8)
  id = "{which % 8}"
  expect after_shifts(totals).without(id).best
    == five_best(endings_with(totals).filter(one => one.id != id))
}
