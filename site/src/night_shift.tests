import test_tabs { BrowserTab, css, open_tab, wait }
import ./playing {
  a_moment, advice, best_shifts_after_reload, choose_order, fly, hold_space, leave_ledger, meters,
  on_first_job, open_on_phone, open_touch_screen, play, presses, resume_after, save_shift, size,
  start_shift, text_of,
}
import ./rules/flown { one_tick }

with test_tabs

test "a shift of three jobs earns 960 crowns, and lights no beacon" {
  set_time_limit(240s)
  tab = on_first_job()
  play(tab, presses(flown.first_for_80))
  expect text_of(tab, ".score, .gains") == "80 of 100 | +240 crowns, +12 s of storm"
  expect meters(tab) == "1 | 240 | 63.0 s"

  tab.press("space")
  play(tab, presses(flown.second_for_49))
  tab.press("r")
  expect text_of(tab, ".score, .gains") == "49 of 100 | No star, so no crowns or storm."
  expect meters(tab) == "2 | 240 | 53.0 s" and not tab.is_visible("Try again")

  tab.click("Next job")
  play(tab, presses(flown.third_for_90))
  expect text_of(tab, ".score, .gains") == "90 of 100 | +720 crowns, +16 s of storm"
  expect meters(tab) == "3 | 960 | 58.0 s"

  tab.click("Clock off")
  expect text_of(tab, ".ledger h2, .total") == "The ledger of shift 3029 | Total 960 crowns"
  expect text_of(tab, ".ledger tbody tr") == "1 80 240 | 2 49 0 | 3, repair 90 720"
  expect tab.count(css(".ledger .slice")) == 3

  leave_ledger(tab, "Close")
  tab.click("Order book")
  expect text_of(tab, ".best-shifts tbody tr") == "Shift 3029 Mar 1, 2027 960"
  expect text_of(tab, ".tally") == "0 of 12 beacons lit · 0 of 36 stars"
  expect tab.stored(:local, "vault") is none
}

test "a shift can be started, flown and ended by touch" {
  tab = open_touch_screen(320, 440)
  for label in ["Order book", "Start a shift"] { tab.tap(label) }
  wait(200ms)
  tab.finger_down(css(".meters"), 10.0, 10.0)
  wait(1s)
  tab.finger_up()
  expect meters(tab) == "1 | 0 | 59.0 s"
  for label in ["Order book", "Clock off", "Back to work"] { tab.tap(label) }
  expect meters(tab) == "1 | 0 | 59.0 s"
  for label in ["Order book", "Clock off"] { tab.tap(label) }
  wait(1s)
  tab.tap("New shift")
  expect meters(tab) == "1 | 0 | 60.0 s"
}

test "shift 77 has the same jobs in any browser, however the earlier ones went" {
  tab = open_on_phone()
  start_shift(tab, "77")
  expect text_of(tab, ".eyebrow") == "Shift 77 · billowing"
  expect tab.name_of(css(".slice")) == "3.5 mm clear, then 4.5 mm cloudy, then 4.0 mm clear"

  other = open_tab("/", browser: "another")
  resume_after(other, 77, [each(0, 100)], 10s)
  expect other.name_of(css(".slice")) == "4.0 mm clear, then 4.5 mm cloudy, then 4.0 mm clear"
}

test "the storm runs only in flight, and starting over brings back a repair's crust" {
  set_time_limit(120s)
  tab = open_on_phone()
  resume_after(tab, flown.repair_shift_number, [0, 0], 40s)
  expect size(tab) == "5.2 of 14.5 mm" and text_of(tab, ".eyebrow") == "Shift 1397 · repair · calm"
  hold_space(tab, 3s)
  tab.hide()
  wait(1m)
  tab.show()
  tab.press("r")
  expect size(tab) == "5.2 of 14.5 mm" and meters(tab) == "3 | 0 | 37.0 s"

  tab.press("space")
  wait(5s)
  expect size(tab) == "0.0 of 14.5 mm" and meters(tab) == "3 | 0 | 32.8 s"
  wait(1s)
  tab.press("r")
  expect size(tab) == "5.2 of 14.5 mm" and meters(tab) == "3 | 0 | 32.8 s"
}

test "the last ten seconds look urgent" {
  tab = open_on_phone()
  resume_after(tab, 77, [], 10.1s)
  expect tab.count(css(".urgent, .alarm")) == 0
  hold_space(tab, 100ms)
  expect text_of(tab, ".urgent dd") == "10.0 s" and tab.count(css(".alarm")) == 1
}

test "choosing an ordinary order gives up the stone, and leaves the storm as it was" {
  tab = open_on_phone()
  resume_after(tab, 77, [80], 63s)
  hold_space(tab, 1300ms)
  tab.press("o")
  expect text_of(tab, ".standing").starts_with("Shift 77 has earned 240 crowns, and has 61.7 s")
  tab.click(css(".shelf", showing: "A Glass Eye"))
  hold_space(tab, 1s)
  expect meters(tab) == ""
  playing.resume(tab)
  expect meters(tab) == "2 | 240 | 61.7 s" and size(tab) == "0.0 of 12.5 mm"
}

test "clocking off from the order book leaves an ordinary order's stone paused" {
  tab = open_on_phone()
  resume_after(tab, 77, [80], 50s)
  choose_order(tab, "A Doorknob")
  hold_space(tab, 1s)
  playing.clock_off(tab)
  expect text_of(tab, ".total") == "Total 240 crowns"
  leave_ledger(tab, "Close")
  expect text_of(tab, ".docket h2") == "A Doorknob" and size(tab) == "1.2 of 11.5 mm"
  expect advice(tab) == "Paused. Hold to carry on."
}

test "a settled job can't be started over, and resuming from its verdict gives the next" {
  set_time_limit(120s)
  tab = on_first_job()
  play(tab, presses(flown.first_for_80))
  expect text_of(tab, ".score") == "80 of 100" and tab.is_disabled("Start over")
  tab.click("Order book")
  tab.click("Resume at job 2")
  expect meters(tab) == "2 | 240 | 63.0 s" and size(tab) == "0.0 of 19.2 mm"
  expect tab.is_enabled("Start over")
}

test "a star on the storm's last tick saves the shift" {
  set_time_limit(120s)
  tab = open_on_phone()
  resume_after(tab, flown.shift_number, [], 7.5s)
  play(tab, presses(flown.first_for_50))
  tab.click("Next job")
  expect meters(tab) == "2 | 150 | 8.0 s"
}

test "with no star on the last tick, the ledger follows the verdict" {
  set_time_limit(120s)
  tab = open_on_phone()
  resume_after(tab, flown.shift_number, [], 7.5s)
  play(tab, presses(flown.first_for_49))
  expect meters(tab) == "1 | 0 | 0.0 s" and text_of(tab, ".choices button") == "See the ledger"
  sliced = tab.name_of(css(".stage"))
  tab.press("space")
  tab.press("space")
  expect text_of(tab, ".ledger tbody tr, .total") == "1 49 0 | Total 0 crowns"
  expect text_of(tab, ".ledger .foot button") == "Same shift again | New shift"
  expect sliced == "The sliced stone has {tab.name_of(css(".ledger .slice"))}."
}

test "with one tick less, the stone is lost, and isn't in the ledger" {
  set_time_limit(120s)
  tab = open_on_phone()
  resume_after(tab, flown.shift_number, [], 7.5s - one_tick)
  fly(tab, presses(flown.first_for_50))
  tab.press("r")
  expect advice(tab) == "The storm has died, and the stone is lost."

  // The player goes on tapping.
  fly(tab, presses("###...".repeat(6)))
  expect text_of(tab, ".ending") == "The storm has died." and tab.is_visible("No job was settled.")
  expect text_of(tab, ".ledger .foot button") == "Same shift again | New shift"
}

test "a player who chooses an order as the storm dies still gets the ledger" {
  tab = open_on_phone()
  resume_after(tab, 77, [80], a_moment)
  hold_space(tab, 500ms)
  tab.press("o")
  tab.click(css(".shelf", showing: "A Doorknob"))
  expect text_of(tab, ".total") == "Total 240 crowns"
}

fn losing_a_stone() -> BrowserTab {
  tab = open_on_phone()
  resume_after(tab, 77, [80], 500ms)
  hold_space(tab, 1s)
  expect advice(tab) == "The storm has died, and the stone is lost."
  tab
}

test "a player who starts a shift as a lost stone falls skips the ledger, but not the record" {
  set_time_limit(120s)
  tab = losing_a_stone()
  start_shift(tab, "5")
  wait(5s)
  expect tab.count(css("dialog")) == 0 and meters(tab) == "1 | 0 | 60.0 s"
  expect size(tab).starts_with("0.0 of")
  tab.click("Order book")
  expect text_of(tab, ".best-shifts tbody tr") == "Shift 77 Mar 1, 2027 240"
}

test "a player who resumes another tab's shift as a lost stone falls still gets the ledger" {
  tab = losing_a_stone()
  save_shift(tab, 5, [], 60s)
  playing.resume(tab)
  expect text_of(tab, ".ending, .total") == "The storm has died. | Total 240 crowns"
  tab.press("escape")
  expect meters(tab) == "1 | 0 | 60.0 s"
}

test "a dead storm's ledger waits for the help to close, and then for its second of quiet" {
  set_time_limit(120s)
  tab = losing_a_stone()
  tab.press("h")
  always(() => tab.count(css(".ledger")) == 0, () => wait(10s))
  tab.press("escape")
  expect text_of(tab, ".ending, .total") == "The storm has died. | Total 240 crowns"
  wait(700ms)
  expect tab.is_disabled("New shift")
  wait(500ms)
  tab.click("New shift")
  expect meters(tab) == "1 | 0 | 60.0 s"
}

test "a shift is recorded as its storm dies, and only once" {
  tab = open_on_phone()
  resume_after(tab, 77, [80], a_moment)
  hold_space(tab, 500ms)
  if each(true, false) {
    for key in ["r", "p", "o"] { tab.press(key) }
  }

  expect best_shifts_after_reload(tab) == ["Shift 77 Mar 1, 2027 240"]
}
