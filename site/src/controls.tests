import test_tabs { BrowserTab, css, wait }
import ./playing { advice, hold_space, open_game, size }

with test_tabs

fn is_held(tab: BrowserTab) -> Bool { tab.attribute("Hold to lift", "aria-pressed") == "true" }

test "the seed waits for a press, and then grows 1.2 mm a second" {
  tab = open_game()
  wait(1s)
  expect size(tab) == "0.0 of 9.0 mm"
  hold_space(tab, 2s)
  expect size(tab) == "2.4 of 9.0 mm" and advice(tab) == "Too high. Let go for clear ice."
}

test "a stone that's let go melts away, and a press launches another" {
  tab = open_game()
  hold_space(tab, 100ms)
  expect advice(tab) == "Gathering clear ice."
  wait(1500ms)
  expect advice(tab) == "Melting! The newest ring goes first."
  wait(2s)
  expect advice(tab).starts_with("It melted") and size(tab) == "0.0 of 9.0 mm"
  hold_space(tab, 1s)
  expect size(tab) == "1.2 of 9.0 mm"
}

test "the updraft is fed until the last key or pointer lets go" {
  tab = open_game()
  tab.hover("Hold to lift")
  tab.pointer_down()
  tab.key_down("up")
  tab.point_at(css(".stage"), 300.0, 300.0)
  tab.pointer_up()
  expect is_held(tab)
  tab.key_up("up")
  expect not is_held(tab)
}

test "a touch that's interrupted lets go" {
  tab = open_game()
  tab.finger_down(css(".stage"), 300.0, 400.0)
  tab.finger_down(css(".stage"), 500.0, 400.0, finger: 2)
  tab.finger_up()
  expect is_held(tab)
  tab.cancel_touch()
  expect not is_held(tab)
}

test "leaving the tab pauses the flight until the next press" {
  tab = open_game()
  tab.key_down("space")
  wait(1s)
  tab.hide()
  tab.show()
  wait(1s)
  expect advice(tab) == "Paused. Hold to carry on." and not is_held(tab)
  expect size(tab) == "1.2 of 9.0 mm"
}

test "a key that's still held doesn't end a pause, or launch the next seed" {
  key = each("space", "up", "enter")
  tab = open_game()
  tab.focus("Hold to lift")
  tab.key_down(key)
  expect is_held(tab)
  tab.press("p")
  tab.key_repeat(key)
  expect advice(tab) == "Paused. Hold to carry on."
  tab.press("r")
  tab.key_repeat(key)
  wait(500ms)
  expect size(tab) == "0.0 of 9.0 mm" and not is_held(tab)
}

test "a shortcut that's held down acts once" {
  tab = open_game()
  tab.key_down("m")
  tab.key_repeat("m")
  expect tab.attribute("Mute", "aria-pressed") == "true"
}
