import test_tabs { BrowserTab, css, wait }
import ./paint/layout { Layout }
import ./playing { open_game, play }
import ./rules/order_book { orders }
import ./rules/pilot

with test_tabs

// The smallest windows, upright and sideways, some phones, and both sides of each breakpoint.
const windows: List<(Int, Int)> = [
  (320, 440), (320, 454), (320, 519), (320, 520), (320, 568), (390, 800), (559, 440), (559, 519),
  (560, 320), (560, 519), (560, 520), (667, 375), (759, 320), (759, 520), (760, 320), (760, 520),
]

fn layout_of(width: Int, height: Int) -> Layout {
  Layout { width: F64(width), height: F64(height) }
}

// The parts that run off the window, spill out sideways, or overlap an earlier one.
fn misfits(tab: BrowserTab, layout: Layout, parts: [Str]) -> List<Text> {
  boxes = parts.map(part => tab.bounding_box(css(part)))
  var found = List<Text>()
  for i, box in boxes {
    if box.x + box.width > layout.width
        or box.y + box.height > layout.height
        or tab.overflows_horizontally(css(parts[i]))
        or boxes[..i].any(other => other.overlaps(box)) {
      found.push("{parts[i]} at {layout.width} by {layout.height}")
    }
  }

  found
}

test "nothing overlaps or is cut off on a small screen" {
  set_time_limit(180s)
  tab = open_game()
  tab.click("Order book")
  tab.click(css(".shelf", showing: each("A Glass Eye", "A Metronome Weight")))
  for (width, height) in windows {
    tab.resize(width, height)
    parts = [".tools", ".docket", ".advice", ".updraft", ".size"]
    expect misfits(tab, layout_of(width, height), parts) == []
  }
}

test "the verdict fits a small screen, and leaves the sliced stone in view" {
  set_time_limit(180s)
  tab = open_game()
  tab.resize(320, 440)
  play(tab, each(pilot.best_attempt(orders[0]).presses, playing.brushing_the_frost_line()))
  for (width, height) in windows {
    tab.resize(width, height)
    layout = layout_of(width, height)
    expect misfits(tab, layout, [".tools", ".verdict"]) == []
    expect misfits(tab, layout, [".summary", ".choices"]) == []
    expect not tab.overflows_horizontally(css(".data-table"))
    (verdict, bench) = (tab.bounding_box(css(".verdict")), layout.bench())
    expect verdict.x >= bench.right or verdict.y >= bench.bottom
  }
}

test "the page survives random use" {
  set_time_limit(180s)
  tab = open_game()
  tab.set_frame_rate(1)
  tab.run_random_steps(30)
}
