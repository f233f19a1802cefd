// Taps that weren't meant for the ledger.
import test_tabs { BrowserTab, css, wait }
import ./paint/brush { Point, point }
import ./playing { meters, open_touch_screen, play, resume_after, taps, text_of }
import ./rules/flown

with test_tabs

const guarded_buttons: List<Text> = ["Same shift again", "New shift", "Close"]

fn middle_of(tab: BrowserTab, target: Str) -> Point {
  box = tab.bounding_box(target)
  point(box.x + box.width / 2.0, box.y + box.height / 2.0)
}

// This taps whatever is there, as a player who isn't looking would.
fn tap_at(tab: BrowserTab, spot: Point) {
  surface = css(if tab.count(css(".ledger")) > 0 { ".ledger" } else { "main" })
  corner = tab.bounding_box(surface)
  tab.finger_down(surface, spot.x - corner.x, spot.y - corner.y)
  tab.finger_up()
}

fn tap_on(tab: BrowserTab, target: Str) { tap_at(tab, middle_of(tab, target)) }

test "a second tap after the order book's Clock off keeps the ledger and the way back" {
  set_time_limit(120s)
  (width, height) = each((320, 480), (560, 320))
  tab = open_touch_screen(width, height)
  resume_after(tab, 77, [80], 50 * 240)
  for label in guarded_buttons {
    for step in ["Order book", "Clock off"] { tab.tap(step) }
    wait(700ms)
    tap_on(tab, label)
    expect text_of(tab, ".total") == "Total 240 crowns"
    tap_on(tab, "Back to work")
    expect meters(tab) == "2 | 240 | 50.0 s"
    wait(1s)
  }
}

test "a player who's still tapping Hold to lift keeps a dead storm's ledger" {
  set_time_limit(120s)
  (width, height) = each((360, 640), (390, 800))
  tab = open_touch_screen(width, height)
  resume_after(tab, 77, List.filled(8, 80), 100)
  spot = middle_of(tab, "Hold to lift")

  // The ledger opens after three and a half seconds.
  for _ in 0..26 {
    tap_at(tab, spot)
    wait(333ms)
  }

  expect text_of(tab, ".total") == "Total 3,600 crowns"
  wait(867ms)
  tap_on(tab, "Same shift again")
  expect meters(tab) == "1 | 0 | 60.0 s"
}

test "the ledger that follows a verdict waits too, and once it's ready it stays so" {
  set_time_limit(120s)
  tab = open_touch_screen(360, 640)
  resume_after(tab, flown.shift_number, [], 1800)
  play(tab, taps(flown.first_for_49))
  tab.tap("See the ledger")
  wait(700ms)
  tap_on(tab, "New shift")
  expect text_of(tab, ".ledger tbody tr") == "1 49 0"
  wait(1200ms)
  tap_on(tab, css(".ledger h2"))
  wait(300ms)
  tap_on(tab, "New shift")
  expect meters(tab) == "1 | 0 | 60.0 s"
}
