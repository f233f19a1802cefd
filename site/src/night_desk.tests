import test_tabs { css, open_blank_tab, role, wait }
import ./playing {
  a_moment, best_shifts_after_reload, clock_off, hold_space, meters, open_on_phone, resume_after,
  size, start_shift, text_of,
}

with test_tabs

test "a bad number is refused with a reason, and starts nothing" {
  tab = open_on_phone()
  start_shift(tab, each("0", "10000", "7.5"))
  expect tab.texts(role(:alert)) == ["A shift's number is a whole number from 1 to 9999."]
  expect meters(tab) == "" and tab.stored(:local, "shift") is none
}

test "with no number, one is drawn" {
  tab = open_on_phone()
  start_shift(tab, "")
  expect meters(tab) == "1 | 0 | 60.0 s" and text_of(tab, ".eyebrow").starts_with("Shift ")
}

test "a tap of Space in the order book goes back to the job's stone" {
  tab = open_on_phone()
  start_shift(tab, "77")
  hold_space(tab, 1s)
  tab.press("o")
  expect not tab.is_visible("Start a shift")
  tab.press("space")
  expect size(tab) == "1.2 of 12.0 mm" and tab.count(css("dialog")) == 0
}

test "the order book keeps the five best shifts, with the player's own date" {
  set_time_limit(120s)
  tab = open_blank_tab()
  tab.set_frame_rate(1)

  // The test's clock starts at 09:00 UTC on March 1.
  tab.set_time_zone("Pacific/Honolulu")
  tab.visit("/")
  for i, score in [90, 80, 78, 60, 50, 78, 60] {
    resume_after(tab, i + 1, [score], a_moment)
    clock_off(tab)
    tab.press("escape")
  }

  expect best_shifts_after_reload(tab) == [
    "Shift 1 Feb 28, 2027 270",
    "Shift 2 Feb 28, 2027 240",
    "Shift 3 Feb 28, 2027 234",
    "Shift 6 Feb 28, 2027 234",
    "Shift 4 Feb 28, 2027 180",
  ]
}

test "after a reload the order book opens at the shift, until an ordinary stone is launched" {
  tab = open_on_phone()
  start_shift(tab, "77")
  tab.reload()
  tab.press("o")
  expect tab.is_focused("Resume at job 1")

  tab.press("escape")
  wait(200ms)
  hold_space(tab, 1s)
  tab.press("o")
  tab.press("space")
  expect size(tab) == "1.2 of 9.0 mm"
}
