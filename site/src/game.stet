// The game's state, and the things that a player can do to it.
import storage
import ./rules/marks
import ./rules/order { Order }
import ./rules/order_book { order_after, orders }
import ./rules/round { Round }
import ./rules/vault { Keepsake, Vault, read_vault }

// Several keys and fingers may be down at once, and the updraft is fed until the last one lifts.
pub type Grip = key(code: Text) | pointer(id: Int)

// A longer gap between frames, in milliseconds, slows the game rather than skipping part of it.
const longest_frame = 125.0

live saved = storage.slot("vault", Vault(), from_text: read_vault)
pub live kept = @saved.value

pub var round = Round(@kept.first_unfilled(orders) else orders[0])
var grips = Set<Grip>()

// This is in milliseconds, on the clock that frames and events share.
var played_until = 0.0

pub live is_held = @grips.size > 0
pub live next_order = order_after(@round.order.id)

pub fn hold_key(event: KeyEvent) {
  // A key that's still down mustn't end a pause, or launch the next seed.
  proved require not event.repeat

  hold(:key(event.key), event.time_stamp)
}

pub fn hold_pointer(event: PointerEvent) { hold(:pointer(event.id), event.time_stamp) }

fn hold(grip: Grip, at: F64) {
  play_until(at)
  if @round.is_over() { return }
  @grips.add(grip)
  @round.press()
}

// Returns whether that grip was holding the button.
pub fn release(grip: Grip, at: F64) -> Bool {
  play_until(at)
  was_holding = @grips.has(grip)
  @grips.swap_remove(grip)
  was_holding
}

// This lets go of everything too, since the page may not hear of a release while it's paused.
pub fn pause() {
  @grips = Set<Grip>()
  @round.pause()
}

pub fn toggle_pause() {
  if @round.phase == :paused { @round.press() } else { pause() }
}

fn begin(order: Order) {
  @grips = Set<Grip>()
  @round = Round(order)
}

// Choosing the order in hand goes back to its stone, unless that's finished.
pub fn choose(order: Order) {
  if order.id != @round.order.id or @round.is_over() { begin(order) }
}

pub fn start_over() { begin(@round.order) }

// A press or a release calls this too, so that it counts from when it happened, between frames.
fn play_until(now: F64) {
  if now <= @played_until { return }
  seconds = min(now - @played_until, longest_frame) / 1000.0
  @played_until = now
  was_over = @round.is_over()
  @round.pass(seconds, @is_held)

  // The stone is kept as soon as it drops, in case the player leaves before the verdict.
  if @round.is_over() and not was_over { keep_stone() }
}

fn keep_stone() {
  id = copy @round.order.id
  stone = Keepsake { score: marks.score(@round.verdict), rings: @round.flight.stone.rings }
  @saved.change(it => it.offer(id, stone))
}

task keep_time {
  loop { play_until(await Window.next_frame()) }
}

task pause_when_away {
  loop {
    await Window.wait_for(["blur", "visibilitychange"])
    pause()
  }
}
