// Steps that the page tests share.
import json
import test_tabs { BoundingBox, BrowserTab, css, open_blank_tab, wait }
import ./rules/flown
import ./rules/jobs { ShiftNumber }
import ./rules/marks { Score }
import ./rules/shift { Shift }

// Ten frames a second make the same stone as sixty do, and are much quicker to paint.
pub fn open_game() -> BrowserTab {
  tab = open_blank_tab()
  tab.set_frame_rate(10)
  tab.visit("/")
  wait(200ms)
  tab
}

pub fn hold_space(tab: BrowserTab, time: Duration) {
  tab.key_down("space")
  wait(time)
  tab.key_up("space")
}

pub fn choose_order(tab: BrowserTab, title: Str) {
  tab.click("Order book")
  tab.click(css(".shelf", showing: title))
}

pub fn text_of(tab: BrowserTab, selector: Str) -> Text { tab.texts(css(selector)).join(" | ") }
pub fn advice(tab: BrowserTab) -> Text { text_of(tab, ".advice") }
pub fn size(tab: BrowserTab) -> Text { text_of(tab, ".size") }

// What the canvas shows at a point: "clear" or "cloudy" ice, or "none".
pub fn ice_shown(tab: BrowserTab, x: F64, y: F64) -> Text {
  pixel = tab.color_at(css(".stage"), x, y)
  if pixel.b < 150 { "none" } else if pixel.r > 170 { "cloudy" } else { "clear" }
}

// Holds or releases Space for a tenth of a second at a time, and then waits for the verdict.
pub fn play(tab: BrowserTab, holds: [Bool]) {
  fly(tab, holds)
  wait(3100ms)
}

pub fn fly(tab: BrowserTab, holds: [Bool]) {
  tab.press("space")
  var was_held = false
  for is_held in holds + [false] {
    if is_held and not was_held { tab.key_down("space") }
    if was_held and not is_held { tab.key_up("space") }
    was_held = is_held
    wait(100ms)
  }
}

// In `pattern`, each # is a tenth of a second with Space held.
pub fn presses(pattern: Str) -> List<Bool> { pattern.bytes.map(tenth => tenth == '#') }

// These make a Glass Eye of 1.89 mm clear, 0.04 cloudy, 2.04 clear and 5.03 cloudy.
pub fn brushing_the_frost_line() -> List<Bool> {
  presses(".##.#.#..####.....#.##.#...#.####.." + "#".repeat(40))
}

// Saves a plain clear stone with this score for each order, as another tab might.
pub fn save_stones(tab: BrowserTab, scores: [(Text, Int)]) {
  rings = `[{"ice": "clear", "thickness": 9000}]`
  entries = scores.map(((id, score)) => "\"{id}\": \{\"score\": {score}, \"rings\": {rings}}")
  tab.store(:local, "vault", "\{\"best\": \{{entries.join(", ")}}}")
  wait(200ms)
}

// The job's number, the crowns and the storm.
pub fn meters(tab: BrowserTab) -> Text { text_of(tab, ".meters dd") }

pub fn start_shift(tab: BrowserTab, typed: Str) {
  tab.click("Order book")
  tab.type("Shift number", typed)
  tab.press("enter")
  wait(200ms)
}

// A storm that's about to die, partway through a frame.
pub const a_moment = 420ms

// Saves a shift whose first jobs got these scores, as another tab might.
pub fn save_shift(
  tab: BrowserTab,
  number: ShiftNumber,
  scores: [Score],
  storm_left: Duration,
  is_heard: Bool = true,
) {
  var shift = Shift("saved-{number}", number)
  for i, score in scores { shift.settle(score, jobs.order_for(number, i + 1).rings) }
  shift.spend(shift.ticks_left() - flown.ticks_in(storm_left))
  tab.store(:local, "shift", "\{\"shift\": {json.encode(shift)}}", is_heard: is_heard)
}

pub fn resume_after(tab: BrowserTab, number: ShiftNumber, scores: [Score], storm_left: Duration) {
  save_shift(tab, number, scores, storm_left)
  resume(tab)
}

pub fn resume(tab: BrowserTab) {
  tab.click("Order book")
  tab.click(css("button", showing: "Resume at job"))
  wait(200ms)
}

pub fn clock_off(tab: BrowserTab) {
  tab.click("Order book")
  tab.click("Clock off")
}

// The buttons that leave a ledger are ready only after a second with no click.
pub fn leave_ledger(tab: BrowserTab, button: Str) {
  wait(1s)
  tab.click(button)
}

// This also expects that no shift is left to resume.
pub fn best_shifts_after_reload(tab: BrowserTab) -> List<Text> {
  tab.reload()
  tab.click("Order book")
  expect tab.is_visible("Start a shift")
  tab.texts(css(".best-shifts tbody tr"))
}

// A small window is quicker to paint.
pub fn open_on_phone() -> BrowserTab {
  tab = open_game()
  tab.resize(360, 640)
  tab
}

pub fn open_touch_screen(width: Int, height: Int) -> BrowserTab {
  tab = open_blank_tab()
  tab.add_touch_screen()
  tab.resize(width, height)
  tab.set_frame_rate(10)
  tab.visit("/")
  tab
}

pub fn on_first_job() -> BrowserTab {
  tab = open_on_phone()
  start_shift(tab, "{flown.shift_number}")
  tab
}

// Whether a tap there could press one of the ledger's buttons that start a shift.
pub fn could_start_a_shift(tab: BrowserTab, spot: BoundingBox) -> Bool {
  ["Same shift again", "New shift"].any(label => tab.bounding_box(label).overlaps(spot))
}
