import json
import test_tabs { css, wait }
import ./playing {
  a_moment, best_shifts_after_reload, clock_off, fly, hold_space, leave_ledger, meters,
  on_first_job, open_on_phone, play, presses, resume, resume_after, save_shift, save_stones, size,
  start_shift, text_of,
}
import ./rules/flown

with test_tabs

test "a reload keeps a falling stone's pay, and gives no storm back" {
  set_time_limit(120s)
  tab = on_first_job()
  fly(tab, presses(flown.first_for_80))
  expect tab.is_visible("Too heavy to lift. Down it goes!")
  tab.reload()
  resume(tab)
  expect meters(tab) == "2 | 240 | 63.0 s"

  hold_space(tab, 5s)
  tab.reload()
  resume(tab)
  expect meters(tab) == "2 | 240 | 58.0 s" and size(tab) == "0.0 of 19.2 mm"
}

test "a page that goes with no warning has saved all but the last half second" {
  tab = on_first_job()
  hold_space(tab, 1900ms)
  saved_in_flight = tab.stored(:local, "shift")
  tab.reload()
  tab.store(:local, "shift", saved_in_flight)
  resume(tab)
  expect meters(tab) == "1 | 0 | 58.5 s"
}

test "a damaged shift is dropped, and costs no best stone or record" {
  set_time_limit(120s)
  tab = open_on_phone()
  save_stones(tab, [("eye", 90)])
  resume_after(tab, 77, [80], 1s)
  sound = tab.stored(:local, "shift") else panic("the shift wasn't saved")
  clock_off(tab)

  // Of its 72 seconds, this shift has flown 71. No shift is saved with its storm spent.
  spent = sound.replace("{flown.ticks_in(71s)}", "{flown.ticks_in(72s)}")
  for damaged in [sound.first_bytes(40), sound.replace(":80", ":800"), spent, "7"] {
    tab.store(:local, "shift", damaged)
    tab.reload()
    start_shift(tab, "5")
    expect meters(tab) == "1 | 0 | 60.0 s"
    clock_off(tab)
    expect best_shifts_after_reload(tab) == ["Shift 77 Mar 1, 2027 240"]
    expect tab.texts(css(".best-stone"))[0] == "Best 90"
  }
}

test "a second tab takes up a paused shift, which ends with one line for that job and one record" {
  set_time_limit(240s)
  (first, second) = (open_on_phone(), open_on_phone())
  resume_after(first, flown.shift_number, [80], 63s)
  hold_space(first, 1300ms)
  first.hide()
  resume(second)
  expect meters(second) == "2 | 240 | 61.7 s" and meters(first) == ""
  expect text_of(first, ".notice p").starts_with("Another tab has taken it up.")

  play(second, presses(flown.second_for_49))
  second.click("Clock off")
  expect text_of(second, ".ledger tbody tr") == "1 80 240 | 2 49 0"
  first.show()
  first.click("OK")
  expect best_shifts_after_reload(first) == ["Shift 3029 Mar 1, 2027 240"]
}

test "a tab that didn't hear that its shift was taken up can't settle the job" {
  set_time_limit(120s)
  tab = on_first_job()
  tab.key_down("space")
  wait(7300ms)
  var theirs = json.decode<Timecard>(tab.stored(:local, "shift") else "")
  _ = theirs.take_up("another tab")
  tab.store(:local, "shift", json.encode(theirs), is_heard: false)

  // The stone drops at 7.5 seconds.
  wait(300ms)
  expect text_of(tab, ".notice p").starts_with("Another tab has taken it up.")
  expect tab.stored(:local, "shift") == json.encode(theirs)
}

test "a storm that runs out in a tab that no longer has the shift opens no ledger" {
  tab = open_on_phone()
  resume_after(tab, 77, [80], a_moment)
  save_shift(tab, 77, [80], a_moment, is_heard: false)
  hold_space(tab, 4s)
  expect text_of(tab, ".notice p").starts_with("Another tab has taken it up.")
  expect tab.count(css(".ledger")) == 0
}

test "clocking off in another tab ends a flight, and then only one tab can start a shift" {
  set_time_limit(120s)
  (first, second) = (open_on_phone(), open_on_phone())
  resume_after(first, 77, [80], 63s)
  hold_space(first, 300ms)
  clock_off(second)
  expect text_of(first, ".notice p") == "It has ended in another tab."

  first.press("escape")
  start_shift(first, "5")
  leave_ledger(second, "Same shift again")
  expect text_of(second, ".standing").starts_with("Shift 5 has") and meters(second) == ""
  expect text_of(second, ".best-shifts tbody tr") == "Shift 77 Mar 1, 2027 240"
  expect meters(first) == "1 | 0 | 60.0 s"
}

test "a shift can be worked to its end when the browser can't save it" {
  tab = open_on_phone()
  resume_after(tab, 77, [80], 63s)
  tab.set_storage_full(true)
  hold_space(tab, 1200ms)
  expect meters(tab) == "2 | 240 | 61.8 s"
  clock_off(tab)
  expect text_of(tab, ".total") == "Total 240 crowns"
}
