import test_tabs { css, wait }
import ./playing {
  a_moment, advice, best_shifts_after_reload, clock_off, fly, hold_space, meters, open_on_phone,
  play, presses, resume_after, text_of,
}
import ./rules/flown { one_tick }

with test_tabs

test "a star on the storm's last tick saves the shift" {
  set_time_limit(120s)
  tab = open_on_phone()
  resume_after(tab, flown.shift_number, [], 7.5s)
  play(tab, presses(flown.first_for_50))
  tab.click("Next job")
  expect meters(tab) == "2 | 150 | 8.0 s"
}

test "with no star on the last tick, the ledger follows the verdict" {
  set_time_limit(120s)
  tab = open_on_phone()
  resume_after(tab, flown.shift_number, [], 7.5s)
  play(tab, presses(flown.first_for_49))
  expect meters(tab) == "1 | 0 | 0.0 s" and text_of(tab, ".choices button") == "See the ledger"
  sliced = tab.name_of(css(".stage"))
  tab.press("space")
  tab.press("space")
  expect text_of(tab, ".ledger tbody tr, .total") == "1 49 0 | Total 0 crowns"
  expect text_of(tab, ".ledger .foot button") == "Same shift again | New shift"
  expect sliced == "The sliced stone has {tab.name_of(css(".ledger .slice"))}."
}

test "with one tick less, the stone is lost, and isn't in the ledger" {
  set_time_limit(120s)
  tab = open_on_phone()
  resume_after(tab, flown.shift_number, [], 7.5s - one_tick)
  fly(tab, presses(flown.first_for_50))
  tab.press("r")
  expect advice(tab) == "The storm has died, and the stone is lost."

  // The player goes on tapping.
  fly(tab, presses("###...".repeat(6)))
  expect text_of(tab, ".ending") == "The storm has died." and tab.is_visible("No job was settled.")
  expect text_of(tab, ".ledger .foot button") == "Same shift again | New shift"
}

test "a player who chooses an order as the storm dies still gets the ledger" {
  tab = open_on_phone()
  resume_after(tab, 77, [80], a_moment)
  hold_space(tab, 500ms)
  tab.press("o")
  tab.click(css(".shelf", showing: "A Doorknob"))
  expect text_of(tab, ".total") == "Total 240 crowns"
}

test "the ledger offers the same shift again, or a new one" {
  (choice, is_same) = each(("Same shift again", true), ("New shift", false))
  tab = open_on_phone()
  resume_after(tab, 77, [80], a_moment)
  clock_off(tab)
  playing.leave_ledger(tab, choice)
  expect meters(tab) == "1 | 0 | 60.0 s" and tab.count(css("dialog")) == 0
  expect text_of(tab, ".eyebrow").starts_with("Shift 77 ") == is_same
  hold_space(tab, 1s)
  expect meters(tab) == "1 | 0 | 59.0 s"
}

test "a shift is recorded as its storm dies, and only once" {
  tab = open_on_phone()
  resume_after(tab, 77, [80], a_moment)
  hold_space(tab, 500ms)
  if each(true, false) {
    for key in ["r", "p", "o"] { tab.press(key) }
  }

  expect best_shifts_after_reload(tab) == ["Shift 77 Mar 1, 2027 240"]
}

test "a long ledger has every stone, and a sign that it scrolls" {
  set_time_limit(120s)
  tab = open_on_phone()
  resume_after(tab, 77, List.filled(30, 100), a_moment)
  clock_off(tab)
  wait(200ms)
  expect tab.count(css(".ledger .slice")) == 30 and tab.is_visible("Scroll for more")

  // These jobs order 210 rings, and the repairs among them 72.
  expect text_of(tab, ".total") == "Total 28,200 crowns"
}
