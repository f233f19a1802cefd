import ./rings { clear, cloudy }

expect mark(4100, 4000) == 100 and mark(3900, 4000) == 100
expect mark(4500, 4000) == 80 and mark(3500, 4000) == 80
expect mark(1900, 4000) == 0 and mark(90_000, 4000) == 0

expect [0, 49, 50, 74, 75, 89, 90, 100].map(earned => stars(earned)) == [0, 0, 1, 1, 2, 2, 3, 3]

test "a missing ring counts as nothing, and an extra one is fined" {
  exact = Line.matched(Pair([clear(3000)], clear(3000)))
  expect score([exact]) == 100
  expect score([exact, :missing(cloudy(3000))]) == 50
  expect score([exact, :extra(cloudy(10)), exact]) == 90
  expect score([:extra(cloudy(10)), :missing(clear(3000))]) == 0
}

test "a ring never gets a worse mark for being nearer its order" (ordered: u16, miss: u16) {
  thickness = Int(ordered) + 1
  expect mark(thickness + miss, thickness) >= mark(thickness + miss + 1, thickness)
}
