// The work in hand, and what a player can do to it. night_shift.stet has the life of a shift.
import ./best_stones
import ./grips { Grip }
import ./night_shift
import ./rules/order { Order }
import ./rules/order_book { order_after }
import ./rules/work { Work }

pub var work = Work(best_stones.first_unfilled)

pub live round = @work.round
pub live next_order = order_after(@round.order.id)

pub fn begin(take next: Work) {
  grips.release_all()
  @work = next
}

// Choosing the order in hand goes back to its stone, unless that's finished.
pub fn choose(order: Order) {
  if order.id == @round.order.id and @round.can_fly() { return }
  night_shift.open_ledger_if_storm_died()
  begin(Work(order))
}

pub fn press(grip: Grip) {
  if not @round.can_fly() { return }
  grips.hold(grip)
  @work.press()
}

// This lets go of everything too, since the page may not hear of a release while it's paused.
pub fn pause() {
  grips.release_all()
  if @round.phase != :flying { return }
  @work.pause()
  night_shift.save()
}

pub fn toggle_pause() {
  if @round.phase == :paused { @work.press() } else { pause() }
}

pub fn start_over() {
  pause()
  @work.start_over()
}

pub fn pass(seconds: F64) {
  was_flying = @round.phase == :flying
  @work.pass(seconds, grips.is_held)
  if was_flying { save_progress() }
  if @round.has_fallen_away() { night_shift.see_ledger() }
}

// A stone is saved as soon as it drops, in case the player leaves before the verdict.
fn save_progress() {
  if @work.shift is some(shift) {
    if @round.phase != :flying or night_shift.is_save_due(shift) { night_shift.save() }
  } else if @round.has_dropped() {
    best_stones.keep(@work)
  }
}
