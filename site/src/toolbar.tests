import test_tabs { css, wait }
import ./playing { advice, hold_space, open_game, size, text_of }

with test_tabs

test "P pauses, a press carries on, and R starts over" {
  tab = open_game()
  hold_space(tab, 500ms)
  tab.press("p")
  wait(1s)
  hold_space(tab, 500ms)
  expect size(tab) == "1.2 of 9.0 mm"
  tab.press("r")
  wait(500ms)
  expect size(tab) == "0.0 of 9.0 mm"
}

test "pausing a second time carries on" {
  tab = open_game()
  hold_space(tab, 500ms)
  tab.click("Pause")
  expect tab.attribute("Pause", "aria-pressed") == "true"
  tab.click("Pause")
  wait(500ms)
  expect size(tab) == "1.2 of 9.0 mm"
}

test "Space lifts the stone, and doesn't press the button that was last clicked" {
  tab = open_game()
  tab.click("Start over")
  hold_space(tab, 1s)
  expect size(tab) == "1.2 of 9.0 mm"
}

test "opening the order book pauses a flight" {
  tab = open_game()
  tab.key_down("space")
  wait(1s)
  tab.press("o")
  tab.key_up("space")
  wait(1s)
  expect text_of(tab, ".tally") == "0 of 12 beacons lit · 0 of 36 stars"
  tab.press("escape")
  expect advice(tab) == "Paused. Hold to carry on." and size(tab) == "1.2 of 9.0 mm"
}

test "every way into a dialog and back to the same order leaves the stone paused as it was" {
  set_time_limit(120s)
  (label, shortcut) = each(("Order book", "o"), ("How to play", "h"))
  tab = open_game()
  tab.resize(320, 568)
  hold_space(tab, 1s)
  for is_by_key in [true, false] {
    for way_out in ["escape", "space", "enter", "Close", "click"] {
      if is_by_key { tab.press(shortcut) } else { tab.click(label) }
      match way_out {
        "Close" => tab.click("Close")
        "click" => tab.click(css("dialog :focus"))
        else => tab.press(way_out)
      }

      expect tab.count(css("dialog")) == 0 and size(tab) == "1.2 of 9.0 mm"
      expect advice(tab) == "Paused. Hold to carry on."
    }
  }
}
