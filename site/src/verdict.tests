import test_tabs { css, wait }
import ./playing {
  brushing_the_frost_line, choose_order, ice_shown, open_game, open_on_phone, play, presses, size,
  text_of,
}
import ./rules/judge { line_up }
import ./rules/order { Order }
import ./rules/order_book { orders }
import ./rules/pilot
import ./rules/rings { Thickness, alternating, clear, cloudy }

test "extra and missing rings are named as such" {
  rows = rows_for([:extra(cloudy(250)), :missing(clear(3000))])
  expect rows.map(row => "{row.ordered}, {row.made}, {row.mark}")
    == ["extra, 0.25 cloudy, -20", "3.00 clear, missing, 0"]
}

fn glass_eye_rows(thicknesses: [Thickness]) -> List<Text> {
  rows = rows_for(line_up(alternating(:clear, thicknesses), orders[0].rings))
  rows.map(row => "{row.ordered}, {row.made}, {row.mark}")
}

test "a joined ring has one row, and each of its flaws follows" {
  expect glass_eye_rows([2000, 40, 1960, 5000]) == [
    "4.00 clear, 3.96 clear in 2 pieces, 100",
    "flaw, 0.04 cloudy, -40",
    "5.00 cloudy, 5.00 cloudy, 100",
  ]

  expect glass_eye_rows([4000, 1600, 198, 1600, 2, 1600]) == [
    "4.00 clear, 4.00 clear, 100",
    "5.00 cloudy, 4.80 cloudy in 3 pieces, 96",
    "flaw, 0.20 clear, -40",
    "flaw, 0.002 clear, -40",
  ]
}

test "an extra ring of 0.003 mm is fined, and isn't called nothing" {
  expect glass_eye_rows([4000, 4997, 3])
    == ["4.00 clear, 4.00 clear, 100", "5.00 cloudy, 5.00 cloudy, 100", "extra, 0.003 clear, -20"]
  rings = alternating(:clear, [4000, 4997, 3])
  expect marks.score(line_up(rings, orders[0].rings)) == 90
  expect words.pattern(rings) == "4.0 mm clear, then 5.0 mm cloudy, then 0.003 mm clear"
}

// `text` begins with the ring's thickness in millimeters. That has to be above zero and rightly
// rounded, with more than the usual places only if it needs them.
fn expect_figure(text: Str, ring: Ring, usual_places: Int) {
  (figure, _) = text.cut(' ')
  places = max(usual_places, match ring.thickness {
    1..=4 => 3
    5..=49 => 2
    else => 1
  })

  expect figure.cut('.').1?.size == places
  unit = 10.pow(3 - places)
  shown = (figure.replace(".", "").to_int() else panic("a thickness isn't a number")) * unit
  expect shown > 0 and 2 * (shown - ring.thickness).abs() <= unit
}

fn expect_figures(thicknesses: [Thickness]) {
  rings = alternating(:clear, thicknesses)
  described = words.pattern(rings).split_text(", then ").list()
  for i, ring in rings { expect_figure(described[i], ring, 1) }

  lines = line_up(rings, orders[0].rings)
  var made = List<Ring>()
  for line in lines {
    if line is :matched(pair) { made.append([pair.made] + pair.flaws()) }
    if line is :extra(ring) { made.push(ring) }
  }

  rows = rows_for(lines).filter(row => row.made != "missing")
  for i, ring in made { expect_figure(rows[i].made, ring, 2) }
}

test "no ring reads as zero, whether it's matched, a flaw or an extra" {
  for thin in 1..=120 {
    expect_figures([thin, 5000])
    expect_figures([2000, thin, 2000, 5000])
    expect_figures([4000, 5000, thin])
  }
}

test "every ring of any stone is given to the fewest places that show it" (sizes: List<u8>) {
  var thicknesses = List<Thickness>()
  for step in sizes { thicknesses.push(1 + Int(step).pow(2) / 8) }
  expect_figures(thicknesses)
}

test "the rows' marks add up to the judge's total" (sizes: List<u8>) {
  var thicknesses = List<Thickness>()
  for step in sizes { thicknesses.push(1 + Int(step) * 20) }
  lines = line_up(alternating(:clear, thicknesses), orders[3].rings)
  shown = rows_for(lines).sum(row => row.mark.to_int() else panic("a mark isn't a number"))
  expect shown == lines.sum(line => line.points())
}

test "a well flown stone fills the order, and leads on to the next, even after a reload"
    with test_tabs {
  set_time_limit(120s)
  tab = open_game()
  play(tab, pilot.best_attempt(orders[0]).presses)
  expect text_of(tab, ".summary") == "100 of 100 Flawless That's all three stars."
  expect tab.name_of(css(".verdict .stars")) == "3 of 3 stars"
  tab.press("space")
  expect size(tab) == "0.0 of 11.5 mm"
  tab.reload()
  expect size(tab) == "0.0 of 11.5 mm"
}

test "a key that's still held from the flight doesn't dismiss the verdict" with test_tabs {
  set_time_limit(120s)
  tab = open_game()
  key = each("space", "enter")
  tab.focus("Hold to lift")
  tab.key_down(key)
  wait(11s)
  tab.key_repeat(key)
  tab.key_up(key)
  expect text_of(tab, ".summary") == "0 of 100 Back to the cloud It takes 50 to fill the order."
  expect tab.is_focused("Try again")
  tab.click("Try again")
  expect size(tab) == "0.0 of 9.0 mm"

  // The canvas is back to the storm and its gauge.
  wait(200ms)
  expect ice_shown(tab, 1160.0, 673.0) == "cloudy"
}

test "the table gives each ring's mark, and the score is their average" with test_tabs {
  set_time_limit(120s)
  tab = open_game()
  play(tab, List.filled_by(75, tenth => tenth >= 24 or tenth % 4 < 2))

  // Each ring is out by 1.88 mm, or 1.78 past the tolerance. That's 44.5% of 4, and 35.6% of 5.
  expect text_of(tab, "tbody tr") == "4.00 clear 2.12 clear 11 | 5.00 cloudy 6.88 cloudy 29"
  expect text_of(tab, ".sum") == "40 in marks, over 2 ordered rings"
  expect text_of(tab, ".score") == "20 of 100"
  expect text_of(tab, ".subject span") == "A Glass Eye | Your best: 20"
  expect tab.name_of(css(".stage")) == "The sliced stone has 2.1 mm clear, then 6.9 mm cloudy."

  // At 3 mm, the lineup's ordered strip is still clear, and its made strip is already cloudy.
  expect [558.0, 680.0].map(y => ice_shown(tab, 300.0, y)) == ["clear", "cloudy"]
}

test "an early slip is fined, and the last ring still gets its full mark" with test_tabs {
  set_time_limit(120s)
  tab = open_game()
  play(tab, List.filled_by(75, tenth => tenth is 0..=4 | 16 | 17 | 20 | 21 or tenth >= 24))
  expect tab.texts(css("tbody td:first-child")) == ["4.00 clear", "flaw", "5.00 cloudy"]

  // The clear pieces come to 3.42 mm, which is 12% past the tolerance.
  expect tab.texts(css("tbody td:last-child")) == ["76", "-40", "100"]
  expect text_of(tab, ".sum") == "136 in marks, over 2 ordered rings"
  expect text_of(tab, ".score") == "68 of 100"

  // The lineup has a pointer over the flaw, and none over the pieces beside it.
  pointed_at = [88.0, 140.0, 269.0].map(x => tab.color_at(css(".stage"), x, 666.0).r > 240)
  expect pointed_at == [false, true, false]

  // The flaw's thickness is still written on it, in dark figures.
  across = List.filled_by(8, step => tab.color_at(css(".stage"), 132.0 + F64(step), 690.0))
  expect across.any(pixel => pixel.r < 100)
}

test "the lineup points out a hairline, and ties both pieces to their ring" with test_tabs {
  set_time_limit(120s)
  tab = open_game()
  play(tab, brushing_the_frost_line())
  expect tab.texts(css("tbody tr")) == [
    "4.00 clear 3.93 clear in 2 pieces 100",
    "flaw 0.04 cloudy -40",
    "5.00 cloudy 5.03 cloudy 100",
  ]
  expect tab.name_of(css(".stage"))
    == "The sliced stone has 1.9 mm clear, then 0.04 mm cloudy, then 2.0 mm clear, then 5.0 mm cloudy."
  expect text_of(tab, ".score") == "80 of 100"
  expect tab.color_at(css(".stage"), 212.0, 666.0).r > 240
  expect [150.0, 212.0, 260.0].map(x => ice_shown(tab, x, 680.0)) == ["clear", "cloudy", "clear"]

  // There's a ribbon over each piece, and only the dark hall to their left.
  expect [30.0, 150.0, 260.0].map(x => tab.color_at(css(".stage"), x, 666.0).b > 100)
    == [false, true, true]
}

test "rings that aren't worth joining are fined as extras, and pointed out" with test_tabs {
  set_time_limit(120s)
  tab = open_game()
  play(tab, presses(".....#.#...#..#.#######.##..##.#..#....#..##....#####.#..#.########.#####.."))
  expect tab.texts(css("tbody td:first-child")) == ["4.00 clear", "extra", "extra", "5.00 cloudy"]
  expect tab.texts(css("tbody td:last-child")) == ["100", "-20", "-20", "0"]
  expect text_of(tab, ".sum") == "60 in marks, over 2 ordered rings"
  expect text_of(tab, ".score") == "30 of 100"

  // The lineup has a pointer over each extra ring, and none over the matched one after them.
  pointed_at = [401.0, 582.0, 761.0].map(x => tab.color_at(css(".stage"), x, 666.0).r > 240)
  expect pointed_at == [true, true, false]
}

test "a right last ring is shown in its place after skipped ones, and that stone is kept"
    with test_tabs {
  set_time_limit(120s)
  tab = open_game()
  choose_order(tab, "Ice for the Punch")
  play(tab, pilot.best_attempt(Order { ..orders[6], rings: [cloudy(19_500), clear(4500)] }).presses)

  // The second ring and the sixth are both ordered as 4.5 mm of clear ice.
  expect tab.texts(css("tbody td:last-child")) == ["0", "0", "0", "0", "0", "100"]
  expect text_of(tab, "tbody tr:last-child") == "4.50 clear 4.39 clear 100"

  tab.reload()
  tab.click("Order book")
  expect text_of(tab, "li:nth-child(7) .best-stone") == "Best 16"
  expect tab.name_of(css("li:nth-child(7) .slice")) == "19.6 mm cloudy, then 4.4 mm clear"
}

test "a sign shows just while there are marks to scroll to" with test_tabs {
  set_time_limit(120s)
  tab = open_on_phone()
  play(tab, brushing_the_frost_line())
  expect tab.is_visible("Scroll for more")
  tab.scroll_by(css(".marks"), 0.0, 500.0)
  wait(300ms)
  expect not tab.is_visible("Scroll for more")

  for (width, height, has_more) in [(1280, 800, false), (560, 320, true)] {
    tab.resize(width, height)
    wait(200ms)
    expect tab.is_visible("Scroll for more") == has_more
  }

  tab.scroll_by(css(".summary"), 0.0, 500.0)
  wait(300ms)
  expect not tab.is_visible("Scroll for more")
}

test "the marks don't scroll sideways while all three columns are whole" with test_tabs {
  set_time_limit(120s)
  tab = open_on_phone()
  play(tab, brushing_the_frost_line())
  for (width, height) in [(800, 600), (768, 1024), (1280, 800), (1920, 1000)] {
    tab.resize(width, height)
    expect not tab.overflows_horizontally(css(".marks, .marks .data-table"))
    (room, columns) = (tab.bounding_box(css(".marks")), tab.bounding_boxes(css(".marks th")))
    expect columns.size == 3
    expect columns.all(it => room.x <= it.x and it.x + it.width <= room.x + room.width)
  }
}

test "the last order and the day's have no next order, and lead to the order book" with test_tabs {
  set_time_limit(240s)
  tab = open_game()
  tab.resize(320, 440)
  choose_order(tab, each("The Coronation Orb", "Order of the day"))
  tab.key_down("space")
  expect test_tabs.becomes_true(40s, () => tab.is_visible("Try again"))
  tab.key_up("space")
  expect text_of(tab, ".choices button") == "Try again | See all orders"
  tab.click("See all orders")
  expect text_of(tab, "dialog h2") == "The order book"
}
