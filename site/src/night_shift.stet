// The life of a shift in this tab. office.stet saves it, and records it the moment that it ends.
//
// A clock-off opens the ledger at once. A dead storm's ledger opens once the player is done with
// the last stone: when that has fallen away, or they press "See the ledger", or turn to other work.
// It's skipped if they start a new shift first. A shift that's lost to another tab has none here.
import page
import ./best_stones
import ./game
import ./office
import ./rules/jobs { ShiftNumber, last_shift_number }
import ./rules/shift { Shift }
import ./rules/weather { ticks_per_second }
import ./rules/work { Work }

// What another tab can do to the shift that this one is working.
pub type Interruption = taken_up | ended

// A reload forgets what has been flown since a shift was last saved.
const ticks_between_saves = ticks_per_second / 2

// The shift whose ledger is open. app.stet shows it, unless the order book or the help is in front.
pub var ended_shift: Shift? = none
pub var interruption: Interruption? = none

// The order book opens at the shift, unless an ordinary order's stone has been launched.
pub live is_next =
  office.open_shift is not none and (game.work.shift is not none or game.round.phase == :waiting)

// Starting

pub fn draw_number() -> ShiftNumber { 1 + Random.below(last_shift_number) }

// Returns false if there's a shift to clock off first.
pub fn start(number: ShiftNumber) -> Bool { clock_on(Shift(page.uuid(), number)) }

// This takes back the clock-off whose ledger is open, unless another tab has begun a shift since.
pub fn go_back_to_work() -> ignorable Bool {
  // No crown, stone or tick is gained or lost.
  claim if result { old @ended_shift is some(shift) and game.work.shift == shift }

  shift = copy @ended_shift else return false
  not shift.is_spent() and clock_on(shift)
}

fn clock_on(shift: Shift) -> Bool {
  proved require not shift.is_spent()
  claim if result {
    game.work.shift == shift and game.work.round.phase == :waiting and @ended_shift is none
  }

  if not office.open(shift) { return false }
  close_ledger()
  game.begin(Work.next_job_of(shift))
  true
}

// Working

// Like `game.choose`, this goes back to the stone in hand, unless that's finished.
pub fn resume() {
  if game.work.shift is not none and game.round.can_fly() { return }
  shift = office.take_up() else return
  open_ledger_if_storm_died()
  game.begin(Work.next_job_of(shift))
}

pub fn next_job() {
  // A tab that was frozen may not have heard that another has its shift.
  save()
  if game.work.shift is some(shift) { game.begin(Work.next_job_of(shift)) }
}

pub fn is_save_due(shift: Shift) -> Bool {
  shift.ticks_flown - (office.open_shift?.ticks_flown else 0) >= ticks_between_saves
}

pub fn save() {
  if game.work.shift is some(shift) and not office.update(shift) { give_way() }
}

// Ending

pub fn clock_off(id: Str) {
  // This may be another tab's shift, while the storm here has just died. Only one ledger can open,
  // so it's the one that has a way back.
  if office.close(id) is some(closed) { @ended_shift = closed } else { open_ledger_if_storm_died() }
  return_to_orders()
}

// This is for after the storm has died.
pub fn see_ledger() {
  open_ledger_if_storm_died()
  return_to_orders()
}

pub fn open_ledger_if_storm_died() {
  if game.work.shift is some(shift) and shift.is_spent() { @ended_shift = shift }
}

pub fn close_ledger() { @ended_shift = none }

// An ordinary order that's already in hand keeps its stone.
fn return_to_orders() {
  if game.work.shift is not none { game.begin(Work(best_stones.first_unfilled)) }
}

// Losing the shift to another tab

// This opens no ledger, even if the storm ran out here, since this tab's books are out of date.
fn give_way() {
  @interruption = if office.open_shift?.id == game.work.shift?.id { :taken_up } else { :ended }
  return_to_orders()
}

task give_way_to_another_tab {
  run while game.work.shift is some(shift) and not shift.is_spent() and not office.is_held_here

  give_way()
}

pub fn dismiss_interruption() { @interruption = none }
