import test_tabs { css, wait }
import ./playing { open_game, size }

with test_tabs

test "the stone can't be launched from behind the help" {
  tab = open_game()
  tab.press("h")
  expect tab.has_text(css("dialog"), "Stars come at 50, 75 and 90.")
  tab.press("up")
  wait(500ms)
  tab.click("Close")
  expect size(tab) == "0.0 of 9.0 mm"
}

test "the help explains flaws" {
  tab = open_game()
  tab.press("h")
  expect tab.has_text(css("dialog"), "a flaw, which costs 40 however thin it is")
}

test "the help explains shifts" {
  tab = open_game()
  tab.press("h")
  expect tab.has_text(css("dialog"), "You have 60 seconds of storm")
  expect tab.has_text(css("dialog"), "also add 8, 12 or 16 seconds")
  expect tab.has_text(css("dialog"), "choose “Back to work” in the ledger")
}
