import test_tabs { BrowserTab, css, open_blank_tab, wait }
import ./paint/layout { Layout }
import ./playing { meters, open_game, play, resume_after }
import ./rules/order_book { orders }
import ./rules/pilot

with test_tabs

// The smallest windows, upright and sideways, some phones, and both sides of each breakpoint.
const windows: List<(Int, Int)> = [
  (320, 440), (320, 454), (320, 519), (320, 520), (320, 568), (390, 800), (559, 440), (559, 519),
  (560, 320), (560, 519), (560, 520), (667, 375), (759, 320), (759, 520), (760, 320), (760, 520),
]

fn layout_of(width: Int, height: Int) -> Layout {
  Layout { width: F64(width), height: F64(height) }
}

// The parts that run off the window, spill out sideways, or overlap an earlier one.
fn misfits(tab: BrowserTab, layout: Layout, parts: [Str]) -> List<Text> {
  boxes = parts.map(part => tab.bounding_box(css(part)))
  var found = List<Text>()
  for i, box in boxes {
    if box.x + box.width > layout.width
        or box.y + box.height > layout.height
        or tab.overflows_horizontally(css(parts[i]))
        or boxes[..i].any(other => other.overlaps(box)) {
      found.push("{parts[i]} at {layout.width} by {layout.height}")
    }
  }

  found
}

test "nothing overlaps or is cut off on a small screen" {
  set_time_limit(180s)
  tab = open_game()
  tab.click("Order book")
  tab.click(css(".shelf", showing: each("A Glass Eye", "A Metronome Weight")))
  for (width, height) in windows {
    tab.resize(width, height)
    parts = [".tools", ".docket", ".advice", ".updraft", ".size"]
    expect misfits(tab, layout_of(width, height), parts) == []
  }
}

test "the verdict fits a small screen, and leaves the sliced stone in view" {
  set_time_limit(180s)
  tab = open_game()
  tab.resize(320, 440)
  play(tab, each(pilot.best_attempt(orders[0]).presses, playing.brushing_the_frost_line()))
  for (width, height) in windows {
    tab.resize(width, height)
    layout = layout_of(width, height)
    expect misfits(tab, layout, [".tools", ".verdict"]) == []
    expect misfits(tab, layout, [".summary", ".choices"]) == []
    expect not tab.overflows_horizontally(css(".data-table"))
    (verdict, bench) = (tab.bounding_box(css(".verdict")), layout.bench())
    expect verdict.x >= bench.right or verdict.y >= bench.bottom
  }
}

fn misfits_in_any_window(tab: BrowserTab, groups: [List<Str>]) -> List<Text> {
  var found = List<Text>()
  for (width, height) in windows {
    tab.resize(width, height)
    for parts in groups { found.append(misfits(tab, layout_of(width, height), parts)) }
  }

  found
}

test "a long shift's job, verdict, ledger and record fit a small screen" {
  set_time_limit(300s)
  tab = open_game()
  resume_after(tab, 9999, List.filled(17, 100), 130 * 240)
  expect misfits_in_any_window(tab, [
    [".tools", ".docket", ".meters", ".advice", ".updraft", ".size"],
  ]) == []

  tab.resize(320, 440)
  tab.key_down("space")
  expect test_tabs.becomes_true(30s, () => tab.is_visible("Next job"))
  tab.key_up("space")
  expect misfits_in_any_window(tab, [[".tools", ".meters", ".verdict"], [".summary", ".choices"]])
    == []

  tab.click("Clock off")
  expect misfits_in_any_window(tab, [[".ledger"], [".dialog-title", ".entries", ".ledger .foot"]])
    == []

  tab.resize(320, 440)
  expect not tab.overflows_horizontally(css(".data-table"))
  tab.click("Close")
  tab.click("Order book")
  expect not tab.overflows_horizontally(css(".data-table"))
  expect not tab.overflows_horizontally(css("dialog"))
}

test "a shift can be started, flown and ended by touch" {
  tab = open_blank_tab()
  tab.add_touch_screen()
  tab.resize(320, 440)
  tab.set_frame_rate(10)
  tab.visit("/")
  for label in ["Order book", "Start a shift"] { tab.tap(label) }
  wait(200ms)
  tab.finger_down(css(".meters"), 10.0, 10.0)
  wait(1s)
  tab.finger_up()
  expect meters(tab) == "1 | 0 | 59.0 s"
  for label in ["Order book", "Clock off", "New shift"] { tab.tap(label) }
  expect meters(tab) == "1 | 0 | 60.0 s"
}

test "the page survives random use" {
  set_time_limit(180s)
  tab = open_game()
  if each(false, true) { resume_after(tab, 77, [80, 49], 100) }
  tab.set_frame_rate(1)
  tab.run_random_steps(30)
}
