import ./marks { Score }

fn opened_by(tab: Str) -> Timecard {
  var card = Timecard()
  expect card.open(Shift("a", 77), tab)
  card
}

fn after_scoring(score: Score) -> Shift {
  var shift = Shift("a", 77)
  shift.settle(score, [])
  shift
}

test "a shift has to end before another begins, and it ends only once" {
  var card = opened_by("first")
  expect not card.open(Shift("b", 77), "first")
  expect card.close("b") is none
  expect card.close("a") == Shift("a", 77)
  expect card.close("a") is none
  expect not card.update(after_scoring(80), "first")
  expect card.open(Shift("b", 77), "first")
  expect not card.update(after_scoring(80), "first")
}

test "only the tab that took up the shift can settle its job, and only once" {
  var card = opened_by("first")
  expect card.take_up("second") == Shift("a", 77)
  expect not card.update(after_scoring(80), "first")
  expect card.update(after_scoring(60), "second")
  expect not card.update(after_scoring(90), "second")
  expect card.take_up("first") == after_scoring(60)
}

test "a shift ends with its storm" {
  var card = opened_by("first"), shift = Shift("a", 77)
  shift.spend(60 * 240)
  expect card.update(shift, "first")
  expect not card.update(shift, "first")
  expect card.take_up("first") is none
}
