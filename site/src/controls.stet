// The game has one button, which can be held with a key, or with a pointer anywhere on the storm.
import icons { Icon }
import ./clock
import ./game
import ./grips { Grip }
import ./words

// Returns whether the key has been dealt with.
pub fn press_key(event: KeyEvent) -> Bool {
  // A key that has been down since the flight mustn't press one of the verdict's buttons. Stet's
  // pages stop that by themselves too, so no page test would notice if this didn't.
  claim if event.repeat and event.key is " " | "Enter" { keep_from_browser called }

  // Nor does a repeat count as a new press of a shortcut.
  claim if event.repeat { result }

  if event.repeat {
    if event.key is " " | "Enter" { keep_from_browser(event) }
    return true
  }

  if event.key is not " " | "ArrowUp" or game.round.phase == :judged { return false }
  keep_from_browser(event)
  hold_key(event)
  true
}

pub fn release_key(event: KeyEvent) {
  // Some browsers would click the focused button as Space comes up.
  if release(:key(event.key), event.time_stamp) { keep_from_browser(event) }
}

fn hold_key(event: KeyEvent) {
  // A key that's still down mustn't end a pause, or launch the next seed.
  proved require not event.repeat

  hold(:key(event.key), event.time_stamp)
}

fn hold(grip: Grip, at: F64) {
  clock.play_until(at)
  game.press(grip)
}

// Returns whether that grip was holding the button.
fn release(grip: Grip, at: F64) -> Bool {
  clock.play_until(at)
  grips.release(grip)
}

// A claim can name this function, but not the method that it calls.
fn keep_from_browser(event: KeyEvent) { event.prevent_default() }

// With a handler for moves, this hears a release even if the pointer has left it.
pub view HoldArea(children: view()) {
  <div
    class="hold-area"
    on.pointerdown={if event.button == 0 { hold(:pointer(event.id), event.time_stamp) }}
    on.pointermove={}
    on.pointerup={_ = release(:pointer(event.id), event.time_stamp)}
    on.pointercancel={_ = release(:pointer(event.id), event.time_stamp)}
    on.contextmenu.prevent={}
  >
    children()
  </div>
}

pub view Bellows() {
  live flight = game.round.flight

  <footer class="bellows">
    <p class="advice" role="status">{words.advice(game.round)}</p>
    <button
      class="plain updraft"
      aria-pressed={grips.is_held}
      on.keydown.enter={if not event.repeat { hold_key(event) }}
    >
      <Icon name={icons.wind}/>
      "Hold to lift"
    </button>
    <p class="size number">
      <strong>{words.millimeters(@flight.stone.thickness())}</strong>
      " of {words.millimeters(@flight.limit)} mm"
    </p>
  </footer>
}
