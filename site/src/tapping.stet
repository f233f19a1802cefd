// The player's taps and clicks, wherever they land. Each lasts until its finger or button lifts.
import browser

var pointers_down = Set<Int>()

pub live is_under_way = @pointers_down.size > 0

// This counts each press, lift and click.
pub var event_count = 0

fn press(event: browser.PointerEvent) {
  @event_count += 1

  // Another button may open a menu, and then the page doesn't hear it lift.
  if event.button == 0 { @pointers_down.add(event.pointer_id) }
}

fn lift(event: browser.PointerEvent) {
  @event_count += 1
  @pointers_down.swap_remove(event.pointer_id)
}

task listen {
  window.on_pointerdown(event => press(event), capture: true)
  window.on_pointerup(event => lift(event), capture: true)
  window.on_pointercancel(event => lift(event), capture: true)

  // A key or a screen reader can click with no pointer.
  window.on_click(_ => @event_count += 1, capture: true)

  // A pointer that lifts in another window is never reported.
  loop {
    await Window.wait_for(["blur"])
    @pointers_down = Set<Int>()
  }
}
