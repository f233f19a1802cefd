import ./flown { ticks_in }
import ./order_book { orders }

fn Work.books(self) -> Shift { @shift else panic("this isn't a job") }
fn Work.ticks_left(self) -> Int { @books().ticks_left() }

fn Work.fly(edit self, presses: Str) {
  @press()
  for tenth in presses.bytes { @pass(0.1, tenth == '#') }
}

fn first_job_with(ticks_left: Int) -> Work {
  var shift = Shift("a", flown.shift_number)
  shift.spend(ticks_in(60s) - ticks_left)
  Work.next_job_of(shift)
}

fn repair_with_40_seconds() -> Work {
  var shift = Shift("a", flown.repair_shift_number)
  shift.spend(ticks_in(20s))
  for _ in 0..2 { shift.settle(0, []) }
  Work.next_job_of(shift)
}

test "three jobs are charged and paid, and starting over after a drop changes nothing" {
  var work = first_job_with(ticks_in(60s)), after_each = List<(Int, Int)>()
  for presses in [flown.first_for_80, flown.second_for_49, flown.third_for_90] {
    work = Work.next_job_of(work.books())
    work.fly(presses)
    work.start_over()
    work.fly(presses)
    work.start_over()
    expect work.round.phase == :judged and work.job() == after_each.size + 1
    after_each.push((work.books().crowns(), work.ticks_left()))
  }

  expect after_each == [(240, ticks_in(63s)), (240, ticks_in(53s)), (960, ticks_in(58s))]
  expect work.books().ledger.map(entry => entry.score) == [80, 49, 90]
}

test "a flawless repair of four rings pays 800" {
  var work = repair_with_40_seconds()
  work.fly(flown.repair_for_100)
  expect work.settlement()?.score == 100 and work.books().crowns() == 800
}

test "starting over brings back the crust, melting away a plain seed, and neither any storm" {
  var work = repair_with_40_seconds()
  arrived = copy work.round
  work.fly("#".repeat(30))
  work.pause()
  work.pass(60.0, false)
  work.start_over()
  expect work.round == arrived and work.ticks_left() == ticks_in(37s)

  work.fly(".".repeat(100))
  left = work.ticks_left()
  expect work.round.phase == :melted and work.round.flight.stone.rings.is_empty()
  work.pass(60.0, true)
  work.start_over()
  expect work.round == arrived
    and work.ticks_left() == left
    and ticks_in(32s) < left < ticks_in(33s)
}

test "a stone that drops on the last tick is settled, and a star saves the shift" {
  (presses, crowns, ticks_left) =
    each((flown.first_for_50, 150, ticks_in(8s)), (flown.first_for_49, 0, 0))
  var work = first_job_with(ticks_in(7.5s))
  work.fly(presses)
  expect work.round.phase == :dropped and work.books().ledger.size == 1
  expect work.books().crowns() == crowns and work.ticks_left() == ticks_left
}

test "with one tick less, the stone is lost for good" {
  var work = first_job_with(ticks_in(7.5s) - 1)
  work.fly(flown.first_for_50)
  work.start_over()
  work.fly(flown.first_for_50)
  expect work.round.phase == :lost and work.round.verdict.is_empty()
  expect work.books().ledger.is_empty() and work.ticks_left() == 0
}

test "a stone that melts away on the last tick leaves no seed to launch" {
  var trial = first_job_with(5000)
  trial.fly(".".repeat(100))
  var work = first_job_with(5000 - trial.ticks_left())
  work.fly(".".repeat(100))
  expect trial.round.phase == :melted and work.round.phase == :lost
}

test "an ordinary order has no job, and can be tried again" {
  var work = Work(orders[0])
  work.fly("#".repeat(110))
  expect work.round.phase == :judged and work.job() is none and work.settlement() is none
  work.start_over()
  expect work == Work(orders[0])
}
