import test_tabs { BrowserTab, css, open_tab, wait }
import ./paint/layout { Area }
import ./playing {
  advice, choose_order, fly, hold_space, ice_shown, open_game, presses, resume_after, save_stones,
  size, text_of,
}
import ./rules/flown

with test_tabs

test "the canvas follows the window's size and sharpness" {
  tab = open_tab("/")
  tab.resize(390, 800, pixel_ratio: 2.0)
  wait(100ms)
  expect tab.attribute(css(".stage"), "width") == "780"
  expect tab.attribute(css(".stage"), "height") == "1600"
}

// In a window of 1280 by 800, the field runs from x = 109 to 1171, and from y = 268 to 622. So
// calm weather has its frost line at y = 410, and its thaw line at 551.
test "the lanes are lit where the order's rings are to be grown" {
  tab = open_tab("/")
  wait(100ms)

  // The first order changes from 4 mm of clear ice to 5 mm of cloudy, at x = 581.
  expect tab.color_at(css(".stage"), 570.0, 425.0).b
    > tab.color_at(css(".stage"), 592.0, 425.0).b + 30
  expect tab.color_at(css(".stage"), 592.0, 395.0).r
    > tab.color_at(css(".stage"), 570.0, 395.0).r + 30
}

test "the gauge shows the ordered rings, and under them the rings made so far" {
  tab = open_game()
  hold_space(tab, 2s)

  // A millimeter is 118 pixels. The stone has 2.4, and it left the wet air within the first.
  across = [150.0, 380.0, 400.0, 575.0, 587.0, 1160.0]
  expect across.map(x => ice_shown(tab, x, 673.0)).join(" ")
    == "clear clear clear clear cloudy cloudy"
  expect across.map(x => ice_shown(tab, x, 695.0)).join(" ") == "clear cloudy none none none none"
}

// On the bench, the order is centered at (239, 283) and the stone at (601, 283). Each has a radius
// of 152 pixels.
test "the fallen stone lands whole, and is then sliced open beside the order" {
  tab = open_game()
  hold_space(tab, 7500ms)
  wait(1700ms)
  outward = [15.0, 50.0, 110.0, 190.0]
  expect outward.map(x => ice_shown(tab, 601.0 + x, 283.0)).join(" ") == "cloudy cloudy cloudy none"
  wait(1500ms)
  expect outward.map(x => ice_shown(tab, 601.0 + x, 283.0)).join(" ") == "clear cloudy cloudy none"
  expect outward.map(x => ice_shown(tab, 239.0 + x, 283.0)).join(" ") == "clear clear cloudy none"
}

test "a tower's beacon is lit only once its order is filled" {
  tab = open_game()
  expect tab.color_at(css(".stage"), 465.0, 139.0).g < 150
  save_stones(tab, [("eye", 50), ("doorknob", 49)])
  expect tab.color_at(css(".stage"), 465.0, 139.0).g > 220
  expect tab.color_at(css(".stage"), 819.0, 143.0).g < 150
}

// Whether the sky is green at the aurora's hem, between the citadel and the moon.
fn has_aurora(tab: BrowserTab) -> Bool {
  pixel = tab.color_at(css(".stage"), 1000.0, 120.0)
  pixel.g > pixel.r + 30
}

test "with every order filled there's an aurora, and the first order waits again" {
  tab = open_game()
  expect not has_aurora(tab)
  save_stones(tab, orders.map(order => (order.id, 50)))
  tab.reload()
  wait(200ms)
  expect has_aurora(tab)
  expect text_of(tab, ".docket h2") == "A Glass Eye" and size(tab) == "0.0 of 9.0 mm"
  tab.click("Order book")
  expect text_of(tab, ".tally") == "12 of 12 beacons lit · 12 of 36 stars"
}

fn has_moon(tab: BrowserTab) -> Bool { tab.color_at(css(".stage"), 1088.0, 134.0).r > 100 }

// A lane is far bluer than the air around it. This looks in the cold air and in the wet.
fn lanes_lit_at(tab: BrowserTab, x: F64) -> (Bool, Bool) {
  (tab.color_at(css(".stage"), x, 380.0).b > 165, tab.color_at(css(".stage"), x, 450.0).b > 130)
}

test "moonless weather has no moon and no lit lane, but the gauge still shows the order" {
  set_time_limit(120s)
  tab = open_game()
  expect has_moon(tab)
  expect [300.0, 850.0].map(x => lanes_lit_at(tab, x)) == [(false, true), (true, false)]

  choose_order(tab, "A Spare Moon")
  wait(200ms)
  expect text_of(tab, ".eyebrow") == "Order 8 of 12 · moonless" and not has_moon(tab)
  expect [250.0, 490.0, 670.0, 850.0, 1050.0].all(x => lanes_lit_at(tab, x) == (false, false))

  // A millimeter is 59 pixels, and this looks just inside both ends of each ring.
  edges = [0.0, 5.0, 8.0, 11.0, 14.0, 18.0].map(millimeters => 109.0 + 59.0 * millimeters)
  for i, ice in ["cloudy", "clear", "cloudy", "clear", "cloudy"] {
    expect [edges[i] + 4.0, edges[i + 1] - 4.0].all(x => ice_shown(tab, x, 679.0) == ice)
  }
}

test "the stone and its trail are drawn where it has flown" {
  tab = open_game()
  hold_space(tab, 3s)

  // It has grown 3.6 mm, and has run along the top of the field for the last of that.
  expect tab.color_at(css(".stage"), 530.0, 263.0).b > 230
  trail = tab.color_at(css(".stage"), 450.0, 268.0)
  expect trail.r > 220 and trail.b < 160
}

test "a repair shows its crust, and a mark to melt back to until that's gone" {
  set_time_limit(120s)
  tab = open_game()
  resume_after(tab, flown.repair_shift_number, [0, 0], 40s)

  // A millimeter is 73 pixels. The crust runs from x = 402 to 490, and the mark is at 3 mm.
  expect [390.0, 405.0, 412.0, 479.0, 485.0, 500.0].map(x => ice_shown(tab, x, 701.0)).join(" ")
    == "clear cloudy clear cloudy clear none"
  expect [324.0, 328.5, 333.0].map(x => tab.color_at(css(".stage"), x, 660.0).r > 200)
    == [false, true, false]

  fly(tab, presses(flown.repair_for_100)[..35])
  expect tab.color_at(css(".stage"), 328.5, 660.0).r < 100
}

// Whether there's any pale lettering along the next 12 pixels.
fn has_lettering(tab: BrowserTab, x: F64, y: F64) -> Bool {
  List
    .filled_by(12, step => tab.color_at(css(".stage"), x + F64(step), y))
    .any(pixel => pixel.g > 180)
}

test "the airs are labeled in the margin, and not in the stone's path" {
  set_time_limit(120s)
  tab = open_game()
  expect [385.0, 473.0, 561.0].all(y => has_lettering(tab, 80.0, y))
  expect not [284.0, 494.0, 582.0].any(y => has_lettering(tab, 600.0, y))

  tab.resize(360, 640)
  wait(200ms)
  expect [314.0, 404.0, 436.0].all(y => has_lettering(tab, 3.0, y))
  expect not [258.0, 382.0, 438.0].any(y => has_lettering(tab, 135.0, y))
}

// The airs down the middle of the storm, which are told by their colors.
fn airs_shown(tab: BrowserTab, field: Area) -> List<Text> {
  [0.2, 0.6, 0.95].map(down => {
    spot = field.at(0.5, down)
    match tab.color_at(css(".stage"), spot.x, spot.y) {
      pixel if pixel.r > 90 and pixel.b > 140 => "cold"
      pixel if pixel.r < 50 and pixel.g > 40 and pixel.b > 70 => "wet"
      pixel if pixel.r > 110 and pixel.b < 100 => "warm"
      else => "none"
    }
  })
}

// How far below `from` there's the white of a stone, in steps of 16 pixels to the window's foot.
fn stones_below(tab: BrowserTab, x: F64, from: F64) -> List<Int> {
  steps = ((640.0 - from) / 16.0).to_int_clamped(0, 40)
  List.filled_by(steps, step => step * 16).filter(depth => {
    pixel = tab.color_at(css(".stage"), x, from + F64(depth))
    min(pixel.r, pixel.b) > 190
  })
}

test "a lost stone falls once, out of a storm that stays in view until the ledger opens" {
  set_time_limit(120s)
  (width, is_still) = each((1000, false), (360, false), (360, true))
  tab = open_game()
  tab.resize(width, 640)
  tab.set_reduced_motion(is_still)
  resume_after(tab, 77, [], 2s)
  hold_space(tab, 2s)

  // The stone is at the top of the field, with 2.4 of its 12 mm. This keeps off the gauge's needle.
  field = Layout { width: F64(width), height: 640.0 }.field()
  x = field.at(0.2, 0.0).x + 3.0

  // In half a second it falls a quarter of the window's height, and in a second it's gone.
  for time in [500ms, 1s, 1s] {
    wait(time)
    stones: List<Int> = if time == 500ms and not is_still { [160] } else { [] }
    expect airs_shown(tab, field) == ["cold", "wet", "warm"]
    expect stones_below(tab, x, field.top) == stones
    expect advice(tab) == "The storm has died, and the stone is lost."
  }

  wait(400ms)
  expect tab.count(css(".ledger")) == 0
  wait(200ms)
  expect tab.is_visible("The storm has died.")
}
