import test_tabs { css, wait }
import ./playing {
  a_moment, clock_off, hold_space, leave_ledger, meters, open_on_phone, resume_after, text_of,
}

with test_tabs

test "the ledger offers the same shift again, or a new one" {
  (choice, is_same) = each(("Same shift again", true), ("New shift", false))
  tab = open_on_phone()
  resume_after(tab, 77, [80], a_moment)
  clock_off(tab)
  leave_ledger(tab, choice)
  expect meters(tab) == "1 | 0 | 60.0 s" and tab.count(css("dialog")) == 0
  expect text_of(tab, ".eyebrow").starts_with("Shift 77 ") == is_same
  hold_space(tab, 1s)
  expect meters(tab) == "1 | 0 | 59.0 s"
}

test "a long ledger has every stone, and a sign that it scrolls" {
  set_time_limit(120s)
  tab = open_on_phone()
  resume_after(tab, 77, List.filled(30, 100), a_moment)
  clock_off(tab)
  wait(200ms)
  expect tab.count(css(".ledger .slice")) == 30 and tab.is_visible("Scroll for more")

  // These jobs order 210 rings, and the repairs among them 72.
  expect text_of(tab, ".total") == "Total 28,200 crowns"
}
