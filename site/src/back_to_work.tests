// Taking back a clock-off.
import test_tabs { BrowserTab, css, wait }
import ./playing {
  a_moment, advice, best_shifts_after_reload, choose_order, clock_off, hold_space, leave_ledger,
  meters, on_first_job, open_on_phone, play, presses, resume, resume_after, save_shift, save_stones,
  size, text_of,
}
import ./rules/flown

with test_tabs

fn go_back(tab: BrowserTab) {
  tab.click("Back to work")
  wait(200ms)
}

fn clocked_off_after_first_job() -> BrowserTab {
  tab = on_first_job()
  play(tab, presses(flown.first_for_80))
  tab.click("Clock off")
  expect text_of(tab, ".total") == "Total 240 crowns"
  tab
}

test "back at work, the next job waits with the crowns and storm, and is there after a reload" {
  set_time_limit(240s)
  tab = clocked_off_after_first_job()
  go_back(tab)
  expect meters(tab) == "2 | 240 | 63.0 s" and size(tab) == "0.0 of 19.2 mm"
  expect text_of(tab, ".eyebrow").starts_with("Shift 3029 ") and tab.count(css("dialog")) == 0
  tab.set_frame_rate(1)
  wait(1m)
  expect meters(tab) == "2 | 240 | 63.0 s"

  tab.reload()
  tab.click("Order book")
  expect text_of(tab, ".standing").starts_with("Shift 3029 has earned 240 crowns, and has 63.0 s")
  expect text_of(tab, ".night-desk button") == "Resume at job 2 | Clock off"
  expect text_of(tab, ".best-shifts") == "Your five best shifts will be kept here."
}

test "a repair that was in flight waits with its whole crust, and no storm comes back" {
  set_time_limit(240s)
  tab = on_first_job()
  for flight in [flown.first_for_80, flown.second_for_49] {
    play(tab, presses(flight))
    tab.click("Next job")
  }

  as_it_arrived = (size(tab), advice(tab))
  hold_space(tab, 3s)
  expect size(tab) != as_it_arrived.0
  clock_off(tab)
  go_back(tab)
  expect meters(tab) == "3 | 240 | 50.0 s" and (size(tab), advice(tab)) == as_it_arrived
  clock_off(tab)
  expect text_of(tab, ".ledger tbody tr") == "1 80 240 | 2 49 0"
}

test "going back is free, any number of times" {
  set_time_limit(120s)
  tab = on_first_job()
  hold_space(tab, 2s)
  for _ in 0..3 {
    clock_off(tab)
    go_back(tab)
    expect meters(tab) == "1 | 0 | 58.0 s" and size(tab).starts_with("0.0 of")
  }

  play(tab, presses(flown.first_for_80))
  expect meters(tab) == "1 | 240 | 61.0 s"
  tab.click("Clock off")
  leave_ledger(tab, "Close")
  tab.click("Order book")
  expect text_of(tab, ".best-shifts tbody tr") == "Shift 3029 Mar 1, 2027 240"
}

test "going back gives up an ordinary order's stone, and changes no best stone" {
  set_time_limit(120s)
  tab = open_on_phone()
  save_stones(tab, [("doorknob", 10)])
  vault = tab.stored(:local, "vault")
  resume_after(tab, 77, [80], 63s)
  choose_order(tab, "A Doorknob")
  hold_space(tab, 1s)
  clock_off(tab)
  go_back(tab)
  expect meters(tab) == "2 | 240 | 63.0 s" and size(tab) == "0.0 of 12.5 mm"

  choose_order(tab, "A Doorknob")
  expect size(tab) == "0.0 of 11.5 mm" and tab.stored(:local, "vault") == vault
}

test "closing the ledger or reloading makes the clock-off final" {
  set_time_limit(120s)
  tab = open_on_phone()
  resume_after(tab, 77, [80], 63s)
  clock_off(tab)
  match each("Close", "escape", "reload") {
    "Close" => leave_ledger(tab, "Close")
    "escape" => tab.press("escape")
    else => tab.reload()
  }

  tab.click("Order book")
  expect text_of(tab, ".best-shifts tbody tr") == "Shift 77 Mar 1, 2027 240"
  expect text_of(tab, ".night-desk button") == "Start a shift"
  tab.press("escape")
  expect tab.count(css("dialog")) == 0
}

test "starting another shift makes the clock-off final" {
  set_time_limit(120s)
  tab = open_on_phone()
  resume_after(tab, 77, [80], 63s)
  clock_off(tab)
  leave_ledger(tab, each("Same shift again", "New shift"))
  clock_off(tab)
  go_back(tab)
  expect meters(tab) == "1 | 0 | 60.0 s"
  tab.click("Order book")
  expect text_of(tab, ".best-shifts tbody tr") == "Shift 77 Mar 1, 2027 240"
}

test "a shift that went back to work is recorded once, with all that it earned" {
  set_time_limit(240s)
  tab = open_on_phone()
  resume_after(tab, flown.shift_number, [80, 49], 53s)
  clock_off(tab)
  go_back(tab)
  tab.reload()
  resume(tab)
  play(tab, presses(flown.third_for_90))
  tab.click("Clock off")
  expect best_shifts_after_reload(tab) == ["Shift 3029 Mar 1, 2027 960"]
}

test "the storm can die after going back, and then there's no way back" {
  set_time_limit(120s)
  tab = open_on_phone()
  resume_after(tab, 77, [80], a_moment)
  clock_off(tab)
  go_back(tab)
  hold_space(tab, 4s)
  expect text_of(tab, ".ledger .foot button") == "Same shift again | New shift"
  expect best_shifts_after_reload(tab) == ["Shift 77 Mar 1, 2027 240"]
}

test "going back lists the total that the clock-off had pushed out of the five best" {
  set_time_limit(120s)
  tab = open_on_phone()
  tab.set_frame_rate(1)
  for i, score in [90, 80, 70, 60, 50, 100] {
    resume_after(tab, i + 1, [score], a_moment)
    clock_off(tab)
    if i < 5 { leave_ledger(tab, "Close") } else { tab.click("Back to work") }
  }

  tab.reload()
  tab.click("Order book")
  expect text_of(tab, ".best-shifts td:last-child") == "270 | 240 | 210 | 180 | 150"
  tab.click("Clock off")
  leave_ledger(tab, "Close")
  tab.click("Order book")
  expect text_of(tab, ".best-shifts td:last-child") == "300 | 270 | 240 | 210 | 180"
}

test "a stray Space presses nothing, and the keys alone lead back to work" {
  set_time_limit(120s)
  tab = open_on_phone()
  resume_after(tab, 77, [80], 63s)
  clock_off(tab)
  tab.press("space")
  expect text_of(tab, ".ledger .foot button") == "Same shift again | New shift | Back to work"

  // The table and the other two buttons come first.
  for _ in 0..4 { tab.press("tab") }
  expect tab.is_focused("Back to work")
  key = each("space", "enter")
  tab.key_down(key)
  tab.key_repeat(key)
  tab.key_up(key)
  wait(1s)
  expect meters(tab) == "2 | 240 | 63.0 s" and tab.count(css("dialog")) == 0
  hold_space(tab, 1s)
  expect meters(tab) == "2 | 240 | 62.0 s"
}

const refusal = "Another tab has begun a shift. You can go back to work once that has ended."

test "going back waits for another tab's shift to end, and costs it nothing" {
  set_time_limit(240s)
  (first, second) = (open_on_phone(), open_on_phone())
  resume_after(first, 77, [80], 63s)
  clock_off(first)
  resume_after(second, 5, [90], 50s)
  go_back(first)
  expect first.is_visible(refusal) and meters(first) == ""
  hold_space(second, 1s)
  expect meters(second) == "2 | 270 | 49.0 s"

  clock_off(second)
  expect not first.is_visible(refusal)
  go_back(first)
  go_back(second)
  expect meters(first) == "2 | 240 | 63.0 s" and second.is_visible(refusal)
  first.click("Order book")
  expect text_of(first, ".best-shifts tbody tr") == "Shift 5 Mar 1, 2027 270"
}

test "a tab that didn't hear of another's shift doesn't write over it" {
  tab = open_on_phone()
  resume_after(tab, 77, [80], 63s)
  clock_off(tab)
  save_shift(tab, 5, [], 60s, is_heard: false)
  go_back(tab)
  expect tab.is_visible(refusal) and meters(tab) == ""
  tab.reload()
  resume(tab)
  expect text_of(tab, ".eyebrow").starts_with("Shift 5 ")
}

test "the tab that clocked off another's shift is the one that goes back to work" {
  set_time_limit(120s)
  (first, second) = (open_on_phone(), open_on_phone())
  resume_after(first, 77, [80], 63s)
  hold_space(first, 1300ms)
  first.hide()
  clock_off(second)
  go_back(second)
  expect meters(second) == "2 | 240 | 61.7 s"
  expect meters(first) == "" and not first.is_visible("Back to work")
}

test "clocking off has its way back even as this tab's own storm dies" {
  tab = open_on_phone()
  resume_after(tab, 77, [80], a_moment)
  hold_space(tab, 500ms)
  save_shift(tab, 5, [], 60s)
  clock_off(tab)
  go_back(tab)
  expect meters(tab) == "1 | 0 | 60.0 s" and text_of(tab, ".eyebrow").starts_with("Shift 5 ")
}

test "going back loses nothing when the browser can't save" {
  set_time_limit(120s)
  tab = open_on_phone()
  resume_after(tab, 77, [80], 63s)
  tab.set_storage_full(true)
  hold_space(tab, 1200ms)
  clock_off(tab)
  go_back(tab)
  hold_space(tab, 1s)
  expect meters(tab) == "2 | 240 | 60.8 s"
}

test "if going back can't be saved, a reload still has the clock-off's record" {
  tab = open_on_phone()
  resume_after(tab, 77, [80], 63s)
  clock_off(tab)
  tab.set_storage_full(true)
  go_back(tab)
  expect meters(tab) == "2 | 240 | 63.0 s"
  expect best_shifts_after_reload(tab) == ["Shift 77 Mar 1, 2027 240"]
}
