import ./rules/jobs

expect [49, 50, 75, 90, 100].map(score => "{judgment(score)}. {next_goal(score)}") == [
  "Back to the cloud. It takes 50 to fill the order.",
  "It will do. The next star is at 75.",
  "Fine work. The next star is at 90.",
  "A masterpiece. That's all three stars.",
  "Flawless. That's all three stars.",
]

test "the advice warns of a change of ice a second ahead" {
  // This order's first ring is cloudy, and takes two and a half seconds to grow.
  var round = Round(orders[2])
  round.press()
  round.pass(1.4, true)
  expect advice(round) == "Gathering cloudy ice."
  round.pass(0.2, true)
  expect advice(round) == "Clear ice is next. Get ready to sink."
  round.pass(1.0, true)
  expect advice(round) == "Too high. Let go for clear ice."
}

test "the advice still says that the stone is too high in its last second" {
  // This order ends with clear ice, and its stone drops after 10.8 seconds.
  var round = Round(orders[2])
  round.press()
  round.pass(10.0, true)
  expect advice(round) == "Too high. Let go for clear ice."
}

test "the advice corrects a player just when their ice is wanted neither now nor soon" {
  (air, ice, correction) = each((Air.cold, Ice.cloudy, "Too high"), (Air.wet, Ice.clear, "Too low"))
  now = each(Ice.clear, Ice.cloudy)
  soon: Ice? = each(some(Ice.clear), some(Ice.cloudy), none)
  expect coaching(air, now, soon).starts_with(correction) == (now != ice and soon != ice)
}

test "in a repair, the advice says to dive, then when to climb, and then goes on as usual" {
  var round = Round.spoiled(jobs.order_for(1397, 3))
  var said: List<Text> = [advice(round)]
  round.press()
  for _ in 0..45 {
    round.pass(0.1, said.has("Climb now! Hold to rise."))
    if said.last() != advice(round) { said.push(advice(round)) }
  }

  expect said == [
    "Spoiled! Tap, then let go to dive and melt it.",
    "Dive! Let go to melt off the crust.",
    "Melt back to the mark. Get ready to climb.",
    "Climb now! Hold to rise.",
    "Cloudy ice is next. Get ready to rise.",
    "Gathering cloudy ice.",
  ]
  expect round.flight.stone.rings.size == 2
  expect marks.mark(round.flight.stone.rings[0].thickness, 4000) == 100
}

expect [0, 1, 24, 25, 14_400].map(storm) == ["0.0 s", "0.1 s", "0.1 s", "0.2 s", "60.0 s"]
