import test_tabs { css, open_blank_tab, open_tab, role, wait }
import ./playing {
  a_moment, hold_space, meters, open_on_phone, resume, resume_after, size, start_shift, text_of,
}
import ./rules/flown

with test_tabs

test "a bad number is refused with a reason, and starts nothing" {
  tab = open_on_phone()
  start_shift(tab, each("0", "10000", "7.5"))
  expect tab.texts(role(:alert)) == ["A shift's number is a whole number from 1 to 9999."]
  expect meters(tab) == "" and tab.stored(:local, "shift") is none
}

test "with no number, one is drawn" {
  tab = open_on_phone()
  start_shift(tab, "")
  expect meters(tab) == "1 | 0 | 60.0 s" and text_of(tab, ".eyebrow").starts_with("Shift ")
}

test "shift 77 has the same jobs in any browser, however the earlier ones went" {
  tab = open_on_phone()
  start_shift(tab, "77")
  expect text_of(tab, ".eyebrow") == "Shift 77 · billowing"
  expect tab.name_of(css(".slice")) == "3.5 mm clear, then 4.5 mm cloudy, then 4.0 mm clear"

  other = open_tab("/", browser: "another")
  resume_after(other, 77, [each(0, 100)], 10s)
  expect other.name_of(css(".slice")) == "4.0 mm clear, then 4.5 mm cloudy, then 4.0 mm clear"
}

test "the storm runs only in flight, and starting over brings back a repair's crust" {
  set_time_limit(120s)
  tab = open_on_phone()
  resume_after(tab, flown.repair_shift_number, [0, 0], 40s)
  expect size(tab) == "5.2 of 14.5 mm" and text_of(tab, ".eyebrow") == "Shift 1397 · repair · calm"
  hold_space(tab, 3s)
  tab.hide()
  wait(1m)
  tab.show()
  tab.press("r")
  expect size(tab) == "5.2 of 14.5 mm" and meters(tab) == "3 | 0 | 37.0 s"

  tab.press("space")
  wait(5s)
  expect size(tab) == "0.0 of 14.5 mm" and meters(tab) == "3 | 0 | 32.8 s"
  wait(1s)
  tab.press("r")
  expect size(tab) == "5.2 of 14.5 mm" and meters(tab) == "3 | 0 | 32.8 s"
}

test "the last ten seconds look urgent" {
  tab = open_on_phone()
  resume_after(tab, 77, [], 10.1s)
  expect tab.count(css(".urgent, .alarm")) == 0
  hold_space(tab, 100ms)
  expect text_of(tab, ".urgent dd") == "10.0 s" and tab.count(css(".alarm")) == 1
}

test "a tap of Space in the order book goes back to the job's stone" {
  tab = open_on_phone()
  start_shift(tab, "77")
  hold_space(tab, 1s)
  tab.press("o")
  expect not tab.is_visible("Start a shift")
  tab.press("space")
  expect size(tab) == "1.2 of 12.0 mm" and tab.count(css("dialog")) == 0
}

test "choosing an ordinary order gives up the stone, and leaves the storm as it was" {
  tab = open_on_phone()
  resume_after(tab, 77, [80], 63s)
  hold_space(tab, 1300ms)
  tab.press("o")
  expect text_of(tab, ".standing").starts_with("Shift 77 has earned 240 crowns, and has 61.7 s")
  tab.click(css(".shelf", showing: "A Glass Eye"))
  hold_space(tab, 1s)
  expect meters(tab) == ""
  resume(tab)
  expect meters(tab) == "2 | 240 | 61.7 s" and size(tab) == "0.0 of 12.5 mm"
}

test "the order book keeps the five best shifts, with the player's own date" {
  set_time_limit(120s)
  tab = open_blank_tab()
  tab.set_frame_rate(1)

  // The test's clock starts at 09:00 UTC on March 1.
  tab.set_time_zone("Pacific/Honolulu")
  tab.visit("/")
  for i, score in [90, 80, 78, 60, 50, 78, 60] {
    resume_after(tab, i + 1, [score], a_moment)
    playing.clock_off(tab)
    tab.press("escape")
  }

  expect playing.best_shifts_after_reload(tab) == [
    "Shift 1 Feb 28, 2027 270",
    "Shift 2 Feb 28, 2027 240",
    "Shift 3 Feb 28, 2027 234",
    "Shift 6 Feb 28, 2027 234",
    "Shift 4 Feb 28, 2027 180",
  ]
}

test "after a reload the order book opens at the shift, until an ordinary stone is launched" {
  tab = open_on_phone()
  start_shift(tab, "77")
  tab.reload()
  tab.press("o")
  expect tab.is_focused("Resume at job 1")

  tab.press("escape")
  wait(200ms)
  hold_space(tab, 1s)
  tab.press("o")
  tab.press("space")
  expect size(tab) == "1.2 of 9.0 mm"
}
