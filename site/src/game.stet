// The game's state, and the things that a player can do to it.
import page
import ./best_stones
import ./grips { Grip }
import ./office
import ./rules/jobs { ShiftNumber, last_shift_number }
import ./rules/order { Order }
import ./rules/order_book { order_after }
import ./rules/shift { Shift }
import ./rules/weather { ticks_per_second }
import ./rules/work { Work }

// What another tab can do to the shift that this one is working.
pub type Interruption = taken_up | ended

// A reload forgets what has been flown since a shift was last saved.
const ticks_between_saves = ticks_per_second / 2

pub var work = Work(best_stones.first_unfilled)

// A shift that has just ended, until its ledger has been read.
pub var ended_shift: Shift? = none
pub var interruption: Interruption? = none

pub live round = @work.round
pub live next_order = order_after(@round.order.id)

// The order book opens at the shift, unless an ordinary order's stone has been launched.
pub live is_shift_next =
  office.open_shift is not none and (@work.shift is not none or @round.phase == :waiting)

pub fn press(grip: Grip) {
  if not @round.can_fly() { return }
  grips.hold(grip)
  @work.press()
}

// This lets go of everything too, since the page may not hear of a release while it's paused.
pub fn pause() {
  grips.release_all()
  if @round.phase != :flying { return }
  @work.pause()
  save_shift()
}

pub fn toggle_pause() {
  if @round.phase == :paused { @work.press() } else { pause() }
}

fn begin(take next: Work) {
  if @work.shift is some(shift) and shift.is_spent() { @ended_shift = shift }
  grips.release_all()
  @work = next
}

// Choosing the order in hand goes back to its stone, unless that's finished.
pub fn choose(order: Order) {
  if order.id != @round.order.id or not @round.can_fly() { begin(Work(order)) }
}

pub fn start_over() {
  pause()
  @work.start_over()
}

pub fn draw_shift_number() -> ShiftNumber { 1 + Random.below(last_shift_number) }

// Returns false if there's a shift to clock off first.
pub fn start_shift(number: ShiftNumber) -> Bool { clock_on(Shift(page.uuid(), number)) }

// This takes back the clock-off whose ledger is open, unless another tab has begun a shift since.
pub fn go_back_to_work() -> ignorable Bool {
  // No crown, stone or tick is gained or lost.
  claim if result { old @ended_shift is some(shift) and @work.shift == shift }

  shift = copy @ended_shift else return false
  not shift.is_spent() and clock_on(shift)
}

fn clock_on(shift: Shift) -> Bool {
  proved require not shift.is_spent()
  claim if result {
    @work.shift == shift and @work.round.phase == :waiting and @ended_shift is none
  }

  if not office.open(shift) { return false }
  begin(Work.next_job_of(shift))
  close_ledger()
  true
}

// Like `choose`, this goes back to the stone in hand, unless that's finished.
pub fn resume_shift() {
  if @work.shift is not none and @round.can_fly() { return }
  if office.take_up() is some(shift) { begin(Work.next_job_of(shift)) }
}

pub fn next_job() {
  // A tab that was frozen may not have heard that another has its shift.
  save_shift()
  if @work.shift is some(shift) { begin(Work.next_job_of(shift)) }
}

pub fn clock_off(id: Str) {
  closed = office.close(id)
  leave_shift()

  // This ledger has the way back, so it comes before that of a storm that has died in this tab.
  if closed is not none { @ended_shift = closed }
}

pub fn leave_shift() {
  if @work.shift is not none { begin(Work(best_stones.first_unfilled)) }
}

pub fn close_ledger() { @ended_shift = none }
pub fn dismiss_interruption() { @interruption = none }

pub fn pass(seconds: F64) {
  was_flying = @round.phase == :flying
  @work.pass(seconds, grips.is_held)
  if was_flying { save_progress() }
  if @round.has_fallen_away() { leave_shift() }
}

// A stone is saved as soon as it drops, in case the player leaves before the verdict.
fn save_progress() {
  if @work.shift is some(shift) {
    unsaved = shift.ticks_flown - (office.open_shift?.ticks_flown else 0)
    if @round.phase != :flying or unsaved >= ticks_between_saves { save_shift() }
  } else if @round.has_dropped() {
    best_stones.keep(@work)
  }
}

fn save_shift() {
  if @work.shift is some(shift) and not office.update(shift) { give_way() }
}

fn give_way() {
  @interruption = if office.open_shift?.id == @work.shift?.id { :taken_up } else { :ended }
  grips.release_all()
  @work = Work(best_stones.first_unfilled)
}

task give_way_to_another_tab {
  run while @work.shift is some(shift) and not shift.is_spent() and not office.is_held_here

  give_way()
}
