import test_tabs { BoundingBox, BrowserTab, css, wait }
import ./paint/gauge
import ./paint/layout { Layout }
import ./paint/scene { Scene }
import ./playing { a_moment, meters, open_game, open_touch_screen, play, resume_after }
import ./rules/order_book { orders }
import ./rules/pilot
import ./rules/round { Round }

with test_tabs

// The smallest windows, upright and sideways, some phones, and both sides of each breakpoint.
const windows: List<(Int, Int)> = [
  (320, 440), (320, 454), (320, 519), (320, 520), (320, 568), (390, 800), (559, 440), (559, 519),
  (560, 320), (560, 519), (560, 520), (667, 375), (759, 320), (759, 520), (760, 320), (760, 520),
]

fn layout_of(width: Int, height: Int) -> Layout {
  Layout { width: F64(width), height: F64(height) }
}

// The parts that run off the window, spill out sideways, or overlap an earlier one.
fn misfits(tab: BrowserTab, layout: Layout, parts: [Str]) -> List<Text> {
  boxes = parts.map(part => tab.bounding_box(css(part)))
  var found = List<Text>()
  for i, box in boxes {
    if box.x + box.width > layout.width
        or box.y + box.height > layout.height
        or tab.overflows_horizontally(css(parts[i]))
        or boxes[..i].any(other => other.overlaps(box)) {
      found.push("{parts[i]} at {layout.width} by {layout.height}")
    }
  }

  found
}

test "nothing overlaps or is cut off on a small screen" {
  set_time_limit(180s)
  tab = open_game()
  tab.click("Order book")
  tab.click(css(".shelf", showing: each("A Glass Eye", "A Metronome Weight")))
  for (width, height) in windows {
    tab.resize(width, height)
    parts = [".tools", ".docket", ".advice", ".updraft", ".size"]
    expect misfits(tab, layout_of(width, height), parts) == []
  }
}

test "the opening advice stays below the gauge" {
  set_time_limit(120s)
  tab = open_game()
  for (width, height) in windows {
    tab.resize(width, height)
    layout = layout_of(width, height)
    scene = Scene {
      round: Round(orders[0]),
      layout,
      field: layout.field(),
      clock: 0.0,
      is_still: true,
    }

    (_, made) = gauge.strips(scene)
    expect tab.bounding_box(css(".advice")).y >= made.bottom + 4.0
  }
}

test "the verdict fits a small screen, and leaves the sliced stone in view" {
  set_time_limit(180s)
  tab = open_game()
  tab.resize(320, 440)
  play(tab, each(pilot.best_attempt(orders[0]).presses, playing.brushing_the_frost_line()))
  for (width, height) in windows {
    tab.resize(width, height)
    layout = layout_of(width, height)
    expect misfits(tab, layout, [".tools", ".verdict"]) == []
    expect misfits(tab, layout, [".summary", ".choices"]) == []
    expect not tab.overflows_horizontally(css(".data-table"))
    (verdict, bench) = (tab.bounding_box(css(".verdict")), layout.bench())
    expect verdict.x >= bench.right or verdict.y >= bench.bottom
  }
}

fn misfits_in_any_window(tab: BrowserTab, groups: [List<Str>]) -> List<Text> {
  var found = List<Text>()
  for (width, height) in windows {
    tab.resize(width, height)
    for parts in groups { found.append(misfits(tab, layout_of(width, height), parts)) }
  }

  found
}

// Whether a tap there could press one of the ledger's buttons that start a shift.
fn could_start_a_shift(tab: BrowserTab, spot: BoundingBox) -> Bool {
  ["Same shift again", "New shift"].any(label => tab.bounding_box(label).overlaps(spot))
}

test "a long shift's job, verdict, ledger and record fit a small screen" {
  set_time_limit(300s)
  tab = open_game()
  resume_after(tab, 9999, List.filled(17, 100), 130s)
  expect misfits_in_any_window(tab, [
    [".tools", ".docket", ".meters", ".advice", ".updraft", ".size"],
  ]) == []

  tab.resize(320, 440)
  tab.key_down("space")
  expect test_tabs.becomes_true(30s, () => tab.is_visible("Next job"))
  tab.key_up("space")
  expect misfits_in_any_window(tab, [[".tools", ".meters", ".verdict"], [".summary", ".choices"]])
    == []

  var spots = List<BoundingBox>()
  for (width, height) in windows {
    tab.resize(width, height)
    spots.push(tab.bounding_box("Clock off"))
  }

  tab.click("Clock off")
  for i, (width, height) in windows {
    tab.resize(width, height)
    expect not could_start_a_shift(tab, spots[i])
  }

  expect misfits_in_any_window(tab, [
    [".ledger"],
    [".dialog-title", ".entries", ".ledger .foot"],
    [".total", ".ledger .primary", ".ledger .back"],
  ]) == []

  tab.resize(320, 440)
  expect not tab.overflows_horizontally(css(".data-table"))
  playing.leave_ledger(tab, "Close")
  tab.click("Order book")
  expect not tab.overflows_horizontally(css(".data-table"))
  expect not tab.overflows_horizontally(css("dialog"))
}

test "on an upright phone, the glow of the last ten seconds keeps off the storm's labels" {
  set_time_limit(120s)
  tab = open_game()
  resume_after(tab, 77, [], 10s)
  for (width, height) in windows + [(360, 640)] {
    tab.resize(width, height)
    (layout, glows) = (layout_of(width, height), tab.bounding_boxes(css(".glow")))
    if layout.is_narrow() {
      // The warm air's label runs on below the field.
      field = layout.field()
      labels = BoundingBox {
        x: 0.0,
        y: field.top,
        width: layout.width,
        height: field.height() + 48.0,
      }

      expect glows.size == 2
        and glows.all(glow => glow.height >= 80.0 and not glow.overlaps(labels))
    } else {
      expect glows[0].width == layout.width and glows[0].height == layout.height
    }
  }
}

test "a shift can be started, flown and ended by touch" {
  tab = open_touch_screen(320, 440)
  for label in ["Order book", "Start a shift"] { tab.tap(label) }
  wait(200ms)
  tab.finger_down(css(".meters"), 10.0, 10.0)
  wait(1s)
  tab.finger_up()
  expect meters(tab) == "1 | 0 | 59.0 s"
  for label in ["Order book", "Clock off", "Back to work"] { tab.tap(label) }
  expect meters(tab) == "1 | 0 | 59.0 s"
  for label in ["Order book", "Clock off"] { tab.tap(label) }
  wait(1s)
  tab.tap("New shift")
  expect meters(tab) == "1 | 0 | 60.0 s"
}

test "a second tap where the verdict's Clock off was starts no shift, however long the ledger" {
  set_time_limit(300s)
  tab = open_touch_screen(360, 640)
  resume_after(tab, 77, List.filled(8, 80), 63s)
  tab.key_down("space")
  expect test_tabs.becomes_true(30s, () => tab.is_visible("Next job"))
  tab.key_up("space")
  (spot, books) = (tab.bounding_box("Clock off"), tab.texts(css(".meters dd"))[1..].join(" | "))
  tab.tap("Clock off")

  // Stet's pages drop a second tap by themselves, if it comes within half a second.
  wait(1s)
  ledger = tab.bounding_box(css(".ledger"))
  (x, y) = (spot.x + spot.width / 2.0, spot.y + spot.height / 2.0)
  tab.finger_down(css(".ledger"), x - ledger.x, y - ledger.y)
  tab.finger_up()
  wait(500ms)
  expect meters(tab) == "10 | {books}"

  for jobs in 0..=10 {
    playing.clock_off(tab)
    wait(1s)
    expect not could_start_a_shift(tab, spot)
    tab.tap("Close")
    resume_after(tab, 77, List.filled(jobs, 80), a_moment)
  }
}

test "the page survives random use" {
  set_time_limit(180s)
  tab = open_game()
  if each(false, true) { resume_after(tab, 77, [80, 49], a_moment) }
  tab.set_frame_rate(1)
  tab.run_random_steps(30)
}
