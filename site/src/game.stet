// The game's state, and the things that a player can do to it.
import page
import storage
import ./office
import ./rules/jobs { ShiftNumber, last_shift_number }
import ./rules/marks
import ./rules/order { Order }
import ./rules/order_book { order_after, orders }
import ./rules/shift { Shift }
import ./rules/vault { Keepsake, Vault, read_vault }
import ./rules/weather { ticks_per_second }
import ./rules/work { Work }

// Several keys and fingers may be down at once, and the updraft is fed until the last one lifts.
pub type Grip = key(code: Text) | pointer(id: Int)

// What another tab can do to the shift that this one is working.
pub type Interruption = taken_up | ended

// A longer gap between frames, in milliseconds, slows the game rather than skipping part of it.
const longest_frame = 125.0

// A reload forgets what has been flown since a shift was last saved.
const ticks_between_saves = ticks_per_second / 2

live saved = storage.slot("vault", Vault(), from_text: read_vault)
pub live kept = @saved.value
live first_unfilled = @kept.first_unfilled(orders) else orders[0]

pub var work = Work(@first_unfilled)

// A shift that has just ended, until its ledger has been read.
pub var ended_shift: Shift? = none
pub var interruption: Interruption? = none

var grips = Set<Grip>()

// This is in milliseconds, on the clock that frames and events share.
var played_until = 0.0

pub live round = @work.round
pub live is_held = @grips.size > 0
pub live next_order = order_after(@round.order.id)

// The order book opens at the shift, unless an ordinary order's stone has been launched.
pub live is_shift_next =
  office.open_shift is not none and (@work.shift is not none or @round.phase == :waiting)

pub fn hold_key(event: KeyEvent) {
  // A key that's still down mustn't end a pause, or launch the next seed.
  proved require not event.repeat

  hold(:key(event.key), event.time_stamp)
}

pub fn hold_pointer(event: PointerEvent) { hold(:pointer(event.id), event.time_stamp) }

fn hold(grip: Grip, at: F64) {
  play_until(at)
  if not @round.can_fly() { return }
  @grips.add(grip)
  @work.press()
}

// Returns whether that grip was holding the button.
pub fn release(grip: Grip, at: F64) -> Bool {
  play_until(at)
  was_holding = @grips.has(grip)
  @grips.swap_remove(grip)
  was_holding
}

// This lets go of everything too, since the page may not hear of a release while it's paused.
pub fn pause() {
  @grips = Set<Grip>()
  if @round.phase != :flying { return }
  @work.pause()
  save_shift()
}

pub fn toggle_pause() {
  if @round.phase == :paused { @work.press() } else { pause() }
}

fn begin(take next: Work) {
  if @work.shift is some(shift) and shift.is_spent() { @ended_shift = shift }
  @grips = Set<Grip>()
  @work = next
}

// Choosing the order in hand goes back to its stone, unless that's finished.
pub fn choose(order: Order) {
  if order.id != @round.order.id or not @round.can_fly() { begin(Work(order)) }
}

pub fn start_over() {
  pause()
  @work.start_over()
}

pub fn draw_shift_number() -> ShiftNumber { 1 + Random.below(last_shift_number) }

// Returns false if there's a shift to clock off first.
pub fn start_shift(number: ShiftNumber) -> Bool { clock_on(Shift(page.uuid(), number)) }

// This takes back the clock-off whose ledger is open, unless another tab has begun a shift since.
pub fn go_back_to_work() -> ignorable Bool {
  // No crown, stone or tick is gained or lost.
  claim if result { old @ended_shift is some(shift) and @work.shift == shift }

  shift = copy @ended_shift else return false
  not shift.is_spent() and clock_on(shift)
}

fn clock_on(shift: Shift) -> Bool {
  proved require not shift.is_spent()
  claim if result {
    @work.shift == shift and @work.round.phase == :waiting and @ended_shift is none
  }

  if not office.open(shift) { return false }
  begin(Work.next_job_of(shift))
  close_ledger()
  true
}

// Like `choose`, this goes back to the stone in hand, unless that's finished.
pub fn resume_shift() {
  if @work.shift is not none and @round.can_fly() { return }
  if office.take_up() is some(shift) { begin(Work.next_job_of(shift)) }
}

pub fn next_job() {
  // A tab that was frozen may not have heard that another has its shift.
  save_shift()
  if @work.shift is some(shift) { begin(Work.next_job_of(shift)) }
}

pub fn clock_off(id: Str) {
  closed = office.close(id)
  leave_shift()

  // This ledger has the way back, so it comes before that of a storm that has died in this tab.
  if closed is not none { @ended_shift = closed }
}

pub fn leave_shift() {
  if @work.shift is not none { begin(Work(@first_unfilled)) }
}

pub fn close_ledger() { @ended_shift = none }
pub fn dismiss_interruption() { @interruption = none }

// A press or a release calls this too, so that it counts from when it happened, between frames.
fn play_until(now: F64) {
  if now <= @played_until { return }
  seconds = min(now - @played_until, longest_frame) / 1000.0
  @played_until = now
  was_flying = @round.phase == :flying
  @work.pass(seconds, @is_held)
  if was_flying { save_progress() }
  if @round.has_fallen_away() { leave_shift() }
}

// A stone is saved as soon as it drops, in case the player leaves before the verdict.
fn save_progress() {
  if @work.shift is some(shift) {
    unsaved = shift.ticks_flown - (office.open_shift?.ticks_flown else 0)
    if @round.phase != :flying or unsaved >= ticks_between_saves { save_shift() }
  } else if @round.has_dropped() {
    keep_stone()
  }
}

fn save_shift() {
  if @work.shift is some(shift) and not office.update(shift) { give_way() }
}

fn give_way() {
  @interruption = if office.open_shift?.id == @work.shift?.id { :taken_up } else { :ended }
  @grips = Set<Grip>()
  @work = Work(@first_unfilled)
}

task give_way_to_another_tab {
  run while @work.shift is some(shift) and not shift.is_spent() and not office.is_held_here

  give_way()
}

fn keep_stone() {
  // A job's stone never goes in the vault.
  proved require @work.shift is none

  id = copy @round.order.id
  stone = Keepsake { score: marks.score(@round.verdict), rings: @round.flight.stone.rings }
  @saved.change(it => it.offer(id, stone))
}

task keep_time {
  loop { play_until(await Window.next_frame()) }
}

task pause_when_away {
  loop {
    await Window.wait_for(["blur", "visibilitychange"])
    pause()
  }
}
