test "calm air is cold from 6 km up, and warm below 2 km" {
  airs = [6000, 5999, 2000, 1999].map(height => Weather.calm.air_at(height * meter, 777, 99))
  expect airs == [:cold, :wet, :wet, :warm]
}

test "billows stand still, and a rolling swell travels toward the stone" {
  expect Weather.billowing.frost_line(2750, 0) == 7300 * meter
  expect Weather.billowing.thaw_line(8250, 1234) == 1300 * meter
  expect Weather.rolling.frost_line(0, 0) == 6000 * meter
  expect Weather.rolling.frost_line(0, 550) == 7200 * meter
}

expect [0, 2000, 4000, 6000].map(place => Weather.gusty.gust(place)) == [0, 55, 0, -55]
