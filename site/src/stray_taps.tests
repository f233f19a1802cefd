// Taps that weren't meant for the ledger.
import random
import test_tabs { BoundingBox, BrowserTab, css, wait }
import ./paint/brush { Point, point }
import ./playing {
  a_moment, clock_off, could_start_a_shift, meters, open_touch_screen, play, presses, resume_after,
  text_of,
}
import ./rules/flown

with test_tabs

const guarded_buttons: List<Text> = ["Same shift again", "New shift", "Close"]

fn middle_of(box: BoundingBox) -> Point { point(box.x + box.width / 2.0, box.y + box.height / 2.0) }

// This taps whatever is there, as a player who isn't looking would.
fn tap_at(tab: BrowserTab, spot: Point, lasting: Duration = 0ms, is_mouse: Bool = false) {
  surface = css(if tab.count(css("dialog")) > 0 { "dialog" } else { "main" })
  corner = tab.bounding_box(surface)
  (x, y) = (spot.x - corner.x, spot.y - corner.y)
  if is_mouse {
    tab.point_at(surface, x, y)
    tab.pointer_down()
  } else {
    tab.finger_down(surface, x, y)
  }

  wait(lasting)
  if is_mouse { tab.pointer_up() } else { tab.finger_up() }
}

fn tap_on(tab: BrowserTab, target: Str) { tap_at(tab, middle_of(tab.bounding_box(target))) }

test "a second tap after the order book's Clock off keeps the ledger and the way back" {
  set_time_limit(120s)
  (width, height) = each((320, 480), (560, 320))
  tab = open_touch_screen(width, height)
  resume_after(tab, 77, [80], 50s)
  for label in guarded_buttons {
    for step in ["Order book", "Clock off"] { tab.tap(step) }
    wait(700ms)
    tap_on(tab, label)
    expect text_of(tab, ".total") == "Total 240 crowns"
    tap_on(tab, "Back to work")
    expect meters(tab) == "2 | 240 | 50.0 s"
    wait(1s)
  }
}

test "a second tap where the verdict's Clock off was starts no shift, however long the ledger" {
  set_time_limit(300s)
  tab = open_touch_screen(360, 640)
  resume_after(tab, 77, List.filled(8, 80), 63s)
  tab.key_down("space")
  expect test_tabs.becomes_true(30s, () => tab.is_visible("Next job"))
  tab.key_up("space")
  (spot, books) = (tab.bounding_box("Clock off"), tab.texts(css(".meters dd"))[1..].join(" | "))
  tab.tap("Clock off")

  // Stet's pages drop a second tap by themselves, if it comes within half a second.
  wait(1s)
  tap_at(tab, middle_of(spot))
  wait(500ms)
  expect meters(tab) == "10 | {books}"

  for jobs in 0..=10 {
    clock_off(tab)
    wait(1s)
    expect not could_start_a_shift(tab, spot)
    tab.tap("Close")
    resume_after(tab, 77, List.filled(jobs, 80), a_moment)
  }
}

test "a player who's still tapping Hold to lift keeps a dead storm's ledger" {
  set_time_limit(120s)
  (width, height) = each((360, 640), (390, 800))
  tab = open_touch_screen(width, height)
  resume_after(tab, 77, List.filled(8, 80), a_moment)
  spot = middle_of(tab.bounding_box("Hold to lift"))

  // The ledger opens after three and a half seconds.
  for _ in 0..26 {
    tap_at(tab, spot)
    wait(333ms)
  }

  expect text_of(tab, ".total") == "Total 3,600 crowns"
  wait(867ms)
  tap_on(tab, "Same shift again")
  expect meters(tab) == "1 | 0 | 60.0 s"
}

test "the ledger that follows a verdict waits too, and once it's ready it stays so" {
  set_time_limit(120s)
  tab = open_touch_screen(360, 640)
  resume_after(tab, flown.shift_number, [], 7.5s)
  play(tab, presses(flown.first_for_49))
  tab.tap("See the ledger")
  wait(700ms)
  tap_on(tab, "New shift")
  expect text_of(tab, ".ledger tbody tr") == "1 49 0"
  wait(1200ms)
  tap_on(tab, css(".ledger h2"))
  wait(300ms)
  tap_on(tab, "New shift")
  expect meters(tab) == "1 | 0 | 60.0 s"
}

fn ready_buttons(tab: BrowserTab) -> List<Text> {
  guarded_buttons.filter(label => tab.is_enabled(label))
}

test "after going back to work, the next ledger waits afresh" {
  tab = open_touch_screen(360, 640)
  resume_after(tab, 77, [80], 50s)
  clock_off(tab)
  wait(1200ms)
  expect ready_buttons(tab) == guarded_buttons
  tab.click("Back to work")
  clock_off(tab)
  wait(700ms)
  expect ready_buttons(tab) == []
  wait(500ms)
  tab.click("New shift")
  expect meters(tab) == "1 | 0 | 60.0 s"
}

test "no taps without a second's break harm a ledger, and the first such break makes it ready" {
  set_time_limit(240s)
  (seed, width, height) = each((1, 320, 440), (2, 560, 320), (3, 390, 800), (4, 760, 520))
  var draws = random.new(seed)
  tab = open_touch_screen(width, height)
  tab.set_frame_rate(1)
  for round in 0..3 {
    resume_after(tab, 77, List.filled(draws.below(10), 80), 42ms)
    if round == 1 {
      tab.press("space")
      expect test_tabs.becomes_true(40s, () => tab.count(css(".ledger")) == 1)
    } else {
      clock_off(tab)
    }

    // The taps go to any button but the way back, to the title, and to the page outside.
    spots = tab.bounding_boxes(css(".ledger button:not(.back), .ledger h2")).map(middle_of)
      + [point(2.0, 2.0)]
    as_it_opened = (text_of(tab, ".total, .foot button"), tab.stored(:local, "shift"))
    for _ in 0..10 {
      wait([50ms, 300ms, 600ms, 950ms][draws.below(4)])
      expect ready_buttons(tab) == []
      lasting = [0ms, 100ms, 400ms, 1500ms][draws.below(4)]
      tap_at(tab, spots[draws.below(spots.size)], lasting: lasting, is_mouse: draws.below(2) == 0)
      expect (text_of(tab, ".total, .foot button"), tab.stored(:local, "shift")) == as_it_opened
    }

    wait(990ms)
    expect ready_buttons(tab) == []
    wait(20ms)
    expect ready_buttons(tab) == guarded_buttons
    tap_on(tab, "Close")
    expect tab.count(css("dialog")) == 0
  }
}

test "the second half of a double tap counts as a tap, though Stet's pages drop it" {
  tab = open_touch_screen(320, 480)
  resume_after(tab, 77, [80], 50s)
  tab.tap("Order book")
  spot = middle_of(tab.bounding_box("Clock off"))
  is_mouse = each(false, true)
  for gap in [600ms, 200ms, 900ms] {
    wait(gap)
    tap_at(tab, spot, is_mouse: is_mouse)
  }

  expect text_of(tab, ".total") == "Total 240 crowns" and ready_buttons(tab) == []
}

test "a finger that has been down since the flight is still tapping, until it lifts or is interrupted" {
  set_time_limit(120s)
  tab = open_touch_screen(320, 440)
  resume_after(tab, 77, [80], 42ms)
  tab.finger_down("Hold to lift", 20.0, 20.0)
  wait(5s)
  if each(true, false) { tab.finger_up() } else { tab.cancel_touch() }
  wait(900ms)
  expect ready_buttons(tab) == []
  wait(200ms)
  expect ready_buttons(tab) == guarded_buttons
}

test "a key can't press a button that's waiting either, but Escape closes the ledger at once" {
  set_time_limit(120s)
  tab = open_touch_screen(320, 440)
  resume_after(tab, 77, [80], 50s)
  clock_off(tab)
  for label in guarded_buttons {
    for key in ["enter", "space"] {
      wait(600ms)
      tab.press_in(label, key)
      expect text_of(tab, ".total") == "Total 240 crowns"
    }
  }

  tab.press("escape")
  expect tab.count(css("dialog")) == 0
}
