import test_tabs { BrowserTab, css, wait }
import ./playing {
  brushing_the_frost_line, choose_order, hold_space, open_game, play, save_stones, text_of,
}
import ./rules/order_book { orders }
import ./rules/pilot
import ./rules/rings { alternating }

with test_tabs

// Holding throughout earns 0 for the first order, whose stone drops after 7.5 seconds.
fn spoil_first_order(tab: BrowserTab) {
  choose_order(tab, "A Glass Eye")
  hold_space(tab, 7700ms)
}

// What the order book says of the first three orders, on the next visit.
fn best_stones_after_reload(tab: BrowserTab) -> List<Text> {
  tab.reload()
  tab.click("Order book")
  tab.texts(css(".best-stone"))[..3]
}

test "a damaged save leaves a game that can be played" {
  tab = open_game()
  tab.store(:local, "vault", `{"best": {"eye": {"score": 900, "rings": []}}}`)
  tab.reload()
  expect text_of(tab, ".docket h2") == "A Glass Eye"
}

test "one damaged stone in the save costs none of the others" {
  set_time_limit(120s)
  tab = open_game()
  save_stones(tab, [("eye", 90), ("doorknob", 80), ("marble", 500)])
  tab.reload()
  spoil_first_order(tab)
  expect best_stones_after_reload(tab) == ["Best 90", "Best 80", "Not yet made"]
}

test "a save that isn't a vault at all is set aside, and new stones are kept" {
  set_time_limit(120s)
  torn = `{"best": {"doorknob": {"sco`
  tab = open_game()
  tab.store(:local, "vault", torn)
  tab.reload()
  spoil_first_order(tab)
  expect best_stones_after_reload(tab) == ["Best 0", "Not yet made", "Not yet made"]
  expect tab.stored(:local, "vault.unread") == torn
}

test "the order book opens even if a saved stone is absurdly thick" {
  ring = `{"ice": "clear", "thickness": "9223372036854775807"}`
  tab = open_game()
  tab.store(
    :local,
    "vault",
    "\{\"best\": \{\"eye\": \{\"score\": 60, \"rings\": [{ring}, {ring}]}}}",
  )
  expect best_stones_after_reload(tab) == ["Best 60", "Not yet made", "Not yet made"]
}

test "of two stones that are flown at once in two tabs, the better is kept" {
  set_time_limit(120s)
  (tab, other) = (open_game(), open_game())

  // Small windows are quicker to paint.
  for window in [tab, other] { window.resize(320, 568) }
  tab.key_down("space")
  play(other, pilot.best_attempt(orders[0]).presses)
  expect text_of(tab, ".score") == "0 of 100"
  expect best_stones_after_reload(tab) == ["Best 100", "Not yet made", "Not yet made"]
}

test "a tab that has missed another's saves doesn't write over them" {
  set_time_limit(120s)
  tab = open_game()
  tab.store(:local, "vault", `{"best": {"doorknob": {"score": 80, "rings": []}}}`, is_heard: false)
  spoil_first_order(tab)
  expect best_stones_after_reload(tab) == ["Best 0", "Best 80", "Not yet made"]
}

test "a stone that was saved before pieces were joined keeps its score until it's beaten" {
  set_time_limit(120s)
  old_save = """
    \{"best": \{"eye": \{"score": 32, "rings": [
      \{"ice": "clear", "thickness": 2000}, \{"ice": "cloudy", "thickness": 40},
      \{"ice": "clear", "thickness": 1960}, \{"ice": "cloudy", "thickness": 5000}]}}}
    """
  tab = open_game()
  tab.store(:local, "vault", old_save)
  expect best_stones_after_reload(tab)[0] == "Best 32"
  expect text_of(tab, ".tally") == "0 of 12 beacons lit · 0 of 36 stars"

  tab.click("Close")
  wait(200ms)
  play(tab, brushing_the_frost_line())
  expect best_stones_after_reload(tab)[0] == "Best 80"
  expect text_of(tab, ".tally") == "1 of 12 beacons lit · 2 of 36 stars"
  expect read_vault(tab.stored(:local, "vault") else "")?.best_for("eye")
    == Keepsake { score: 80, rings: alternating(:clear, [1890, 40, 2040, 5030]) }
}
