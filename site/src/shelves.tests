import test_tabs { css, open_blank_tab }
import ./playing { choose_order, hold_space, open_game, save_stones, size, text_of }

with test_tabs

test "the order book shows each best stone, and any order can be taken up" {
  tab = open_game()
  save_stones(tab, [("eye", 91), ("doorknob", 49), ("marble", 75), ("daily-2027-03-01", 60)])
  tab.click("Order book")
  expect text_of(tab, ".tally") == "2 of 12 beacons lit · 5 of 36 stars"
  stones = tab.texts(css(".best-stone"))
  expect stones[..4] == ["Best 91", "Best 49", "Best 75", "Not yet made"]
    and stones[12] == "Best 60"
  expect tab.name_of(css("li:nth-child(3) .slice")) == "9.0 mm clear"
  expect tab.name_of(css("li:nth-child(3) .stars")) == "2 of 3 stars"

  tab.click(css(".shelf", showing: "A Doorknob"))
  expect text_of(tab, ".docket div")
    == "Order 2 of 12 · calm A Doorknob for the Porter of the North Gate"
  expect tab.name_of(css(".slice")) == "3.5 mm clear, then 4.0 mm cloudy, then 4.0 mm clear"

  // The picture's rim is now blue, where the first order's was white.
  rim = tab.color_at(css(".slice"), 67.0, 38.0)
  expect rim.r < 150 and rim.b > 150
}

test "a tap of Space in the order book doesn't throw away the stone in flight" {
  tab = open_game()
  hold_space(tab, 1s)
  tab.press("o")
  tab.press("space")
  expect size(tab) == "1.2 of 9.0 mm"
}

test "choosing another order, or one whose stone has dropped, starts a new seed" {
  set_time_limit(120s)
  (flown, title, expected) =
    each((1s, "A Doorknob", "0.0 of 11.5 mm"), (7700ms, "A Glass Eye", "0.0 of 9.0 mm"))
  tab = open_game()
  tab.resize(320, 568)
  hold_space(tab, flown)
  tab.press("o")
  tab.click(css(".shelf", showing: title))
  expect size(tab) == expected
}

test "the order of the day can be taken up" {
  tab = open_game()
  choose_order(tab, "Order of the day")
  expect text_of(tab, ".eyebrow").starts_with("Order of the day")
}

test "the order of the day goes by the player's own date" {
  tab = open_blank_tab()

  // The test's clock starts at 09:00 UTC on March 1.
  tab.set_time_zone("Pacific/Honolulu")
  tab.visit("/")
  save_stones(tab, [("daily-2027-02-28", 60)])
  tab.click("Order book")
  expect text_of(tab, "li:last-child .best-stone") == "Best 60"
}
