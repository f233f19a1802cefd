import test_tabs
import ./playing { open_game }
import ./rules/order_book { orders }

test "a round's cues come once each, in order" {
  var round = Round(orders[0]), cues: List<Cue> = [cue_for(round)]
  round.press()
  for _ in 0..120 {
    round.pass(0.1, true)
    if cues.last() != cue_for(round) { cues.push(cue_for(round)) }
  }

  expect cues == [:silence, :in_air(:wet), :in_air(:cold), :thunder, :landing, :slice, :fanfare(0)]
}

test "muting outlasts a reload" with test_tabs {
  tab = open_game()
  expect tab.attribute("Mute", "aria-pressed") == "false"
  tab.press("m")
  tab.reload()
  expect tab.attribute("Mute", "aria-pressed") == "true"
}
