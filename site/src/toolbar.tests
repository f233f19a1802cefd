import test_tabs { css, open_blank_tab, wait }
import ./playing { advice, hold_space, open_game, save_stones, size, text_of }

with test_tabs

test "P pauses, a press carries on, and R starts over" {
  tab = open_game()
  hold_space(tab, 500ms)
  tab.press("p")
  wait(1s)
  hold_space(tab, 500ms)
  expect size(tab) == "1.2 of 9.0 mm"
  tab.press("r")
  wait(500ms)
  expect size(tab) == "0.0 of 9.0 mm"
}

test "pausing a second time carries on" {
  tab = open_game()
  hold_space(tab, 500ms)
  tab.click("Pause")
  expect tab.attribute("Pause", "aria-pressed") == "true"
  tab.click("Pause")
  wait(500ms)
  expect size(tab) == "1.2 of 9.0 mm"
}

test "Space lifts the stone, and doesn't press the button that was last clicked" {
  tab = open_game()
  tab.click("Start over")
  hold_space(tab, 1s)
  expect size(tab) == "1.2 of 9.0 mm"
}

test "opening the order book pauses a flight" {
  tab = open_game()
  tab.key_down("space")
  wait(1s)
  tab.press("o")
  tab.key_up("space")
  wait(1s)
  expect text_of(tab, ".tally") == "0 of 12 beacons lit · 0 of 36 stars"
  tab.press("escape")
  expect advice(tab) == "Paused. Hold to carry on." and size(tab) == "1.2 of 9.0 mm"
}

test "a tap of Space in the order book doesn't throw away the stone in flight" {
  tab = open_game()
  hold_space(tab, 1s)
  tab.press("o")
  tab.press("space")
  expect size(tab) == "1.2 of 9.0 mm"
}

test "every way into a dialog and back to the same order leaves the stone paused as it was" {
  set_time_limit(120s)
  (label, shortcut) = each(("Order book", "o"), ("How to play", "h"))
  tab = open_game()
  tab.resize(320, 568)
  hold_space(tab, 1s)
  for is_by_key in [true, false] {
    for way_out in ["escape", "space", "enter", "Close", "click"] {
      if is_by_key { tab.press(shortcut) } else { tab.click(label) }
      match way_out {
        "Close" => tab.click("Close")
        "click" => tab.click(css("dialog :focus"))
        else => tab.press(way_out)
      }

      expect tab.count(css("dialog")) == 0 and size(tab) == "1.2 of 9.0 mm"
      expect advice(tab) == "Paused. Hold to carry on."
    }
  }
}

test "choosing another order, or one whose stone has dropped, starts a new seed" {
  set_time_limit(120s)
  (flown, title, expected) =
    each((1s, "A Doorknob", "0.0 of 11.5 mm"), (7700ms, "A Glass Eye", "0.0 of 9.0 mm"))
  tab = open_game()
  tab.resize(320, 568)
  hold_space(tab, flown)
  tab.press("o")
  tab.click(css(".shelf", showing: title))
  expect size(tab) == expected
}

test "the order book shows each best stone, and any order can be taken up" {
  tab = open_game()
  save_stones(tab, [("eye", 91), ("doorknob", 49), ("marble", 75), ("daily-2027-03-01", 60)])
  tab.click("Order book")
  expect text_of(tab, ".tally") == "2 of 12 beacons lit · 5 of 36 stars"
  stones = tab.texts(css(".best-stone"))
  expect stones[..4] == ["Best 91", "Best 49", "Best 75", "Not yet made"]
    and stones[12] == "Best 60"
  expect tab.name_of(css("li:nth-child(3) .slice")) == "9.0 mm clear"
  expect tab.name_of(css("li:nth-child(3) .stars")) == "2 of 3 stars"

  tab.click(css(".shelf", showing: "A Doorknob"))
  expect text_of(tab, ".docket div")
    == "Order 2 of 12 · calm A Doorknob for the Porter of the North Gate"
  expect tab.name_of(css(".slice")) == "3.5 mm clear, then 4.0 mm cloudy, then 4.0 mm clear"

  // The picture's rim is now blue, where the first order's was white.
  rim = tab.color_at(css(".slice"), 67.0, 38.0)
  expect rim.r < 150 and rim.b > 150
}

test "the order of the day can be taken up" {
  tab = open_game()
  tab.click("Order book")
  tab.click(css(".shelf", showing: "Order of the day"))
  expect text_of(tab, ".eyebrow").starts_with("Order of the day")
}

test "the order of the day goes by the player's own date" {
  tab = open_blank_tab()

  // The test's clock starts at 09:00 UTC on March 1.
  tab.set_time_zone("Pacific/Honolulu")
  tab.visit("/")
  save_stones(tab, [("daily-2027-02-28", 60)])
  tab.click("Order book")
  expect text_of(tab, "li:last-child .best-stone") == "Best 60"
}

test "a damaged save leaves a game that can be played" {
  tab = open_game()
  tab.store(:local, "vault", `{"best": {"eye": {"score": 900, "rings": []}}}`)
  tab.reload()
  expect text_of(tab, ".docket h2") == "A Glass Eye"
}

test "the stone can't be launched from behind the help" {
  tab = open_game()
  tab.press("h")
  expect tab.has_text(css("dialog"), "Stars come at 50, 75 and 90.")
  tab.press("up")
  wait(500ms)
  tab.click("Close")
  expect size(tab) == "0.0 of 9.0 mm"
}

test "the help explains flaws" {
  tab = open_game()
  tab.press("h")
  expect tab.has_text(css("dialog"), "a flaw, which costs 40 however thin it is")
}

test "the help explains shifts" {
  tab = open_game()
  tab.press("h")
  expect tab.has_text(css("dialog"), "You have 60 seconds of storm")
  expect tab.has_text(css("dialog"), "also add 8, 12 or 16 seconds")
  expect tab.has_text(css("dialog"), "choose “Back to work” in the ledger")
}
