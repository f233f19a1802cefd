// How each screen fits a small window.
import test_tabs { BoundingBox, BrowserTab, css }
import ./paint/gauge
import ./paint/layout { Layout }
import ./paint/scene { Scene }
import ./playing {
  brushing_the_frost_line, choose_order, could_start_a_shift, leave_ledger, open_game, play,
  resume_after,
}
import ./rules/order_book { orders }
import ./rules/pilot
import ./rules/round { Round }

with test_tabs

// The smallest windows, upright and sideways, some phones, and both sides of each breakpoint.
const windows: List<(Int, Int)> = [
  (320, 440), (320, 454), (320, 519), (320, 520), (320, 568), (390, 800), (559, 440), (559, 519),
  (560, 320), (560, 519), (560, 520), (667, 375), (759, 320), (759, 520), (760, 320), (760, 520),
]

fn layout_of(width: Int, height: Int) -> Layout {
  Layout { width: F64(width), height: F64(height) }
}

// The parts that run off the window, spill out sideways, or overlap an earlier one.
fn misfits(tab: BrowserTab, layout: Layout, parts: [Str]) -> List<Text> {
  boxes = parts.map(part => tab.bounding_box(css(part)))
  var found = List<Text>()
  for i, box in boxes {
    if box.x + box.width > layout.width
        or box.y + box.height > layout.height
        or tab.overflows_horizontally(css(parts[i]))
        or boxes[..i].any(other => other.overlaps(box)) {
      found.push("{parts[i]} at {layout.width} by {layout.height}")
    }
  }

  found
}

test "nothing overlaps or is cut off on a small screen" {
  set_time_limit(180s)
  tab = open_game()
  choose_order(tab, each("A Glass Eye", "A Metronome Weight"))
  for (width, height) in windows {
    tab.resize(width, height)
    parts = [".tools", ".docket", ".advice", ".updraft", ".size"]
    expect misfits(tab, layout_of(width, height), parts) == []
  }
}

test "the opening advice stays below the gauge" {
  set_time_limit(120s)
  tab = open_game()
  for (width, height) in windows {
    tab.resize(width, height)
    layout = layout_of(width, height)
    scene = Scene {
      round: Round(orders[0]),
      layout,
      field: layout.field(),
      clock: 0.0,
      is_still: true,
    }

    (_, made) = gauge.strips(scene)
    expect tab.bounding_box(css(".advice")).y >= made.bottom + 4.0
  }
}

test "the verdict fits a small screen, and leaves the sliced stone in view" {
  set_time_limit(180s)
  tab = open_game()
  tab.resize(320, 440)
  play(tab, each(pilot.best_attempt(orders[0]).presses, brushing_the_frost_line()))
  for (width, height) in windows {
    tab.resize(width, height)
    layout = layout_of(width, height)
    expect misfits(tab, layout, [".tools", ".verdict"]) == []
    expect misfits(tab, layout, [".summary", ".choices"]) == []
    expect not tab.overflows_horizontally(css(".data-table"))
    (verdict, bench) = (tab.bounding_box(css(".verdict")), layout.bench())
    expect verdict.x >= bench.right or verdict.y >= bench.bottom
  }
}

fn misfits_in_any_window(tab: BrowserTab, groups: [List<Str>]) -> List<Text> {
  var found = List<Text>()
  for (width, height) in windows {
    tab.resize(width, height)
    for parts in groups { found.append(misfits(tab, layout_of(width, height), parts)) }
  }

  found
}

test "a long shift's job, verdict, ledger and record fit a small screen" {
  set_time_limit(300s)
  tab = open_game()
  resume_after(tab, 9999, List.filled(17, 100), 130s)
  expect misfits_in_any_window(tab, [
    [".tools", ".docket", ".meters", ".advice", ".updraft", ".size"],
  ]) == []

  tab.resize(320, 440)
  tab.key_down("space")
  expect test_tabs.becomes_true(30s, () => tab.is_visible("Next job"))
  tab.key_up("space")
  expect misfits_in_any_window(tab, [[".tools", ".meters", ".verdict"], [".summary", ".choices"]])
    == []

  var spots = List<BoundingBox>()
  for (width, height) in windows {
    tab.resize(width, height)
    spots.push(tab.bounding_box("Clock off"))
  }

  tab.click("Clock off")
  for i, (width, height) in windows {
    tab.resize(width, height)
    expect not could_start_a_shift(tab, spots[i])
  }

  expect misfits_in_any_window(tab, [
    [".ledger"],
    [".dialog-title", ".entries", ".ledger .foot"],
    [".total", ".ledger .primary", ".ledger .back"],
  ]) == []

  tab.resize(320, 440)
  expect not tab.overflows_horizontally(css(".data-table"))
  leave_ledger(tab, "Close")
  tab.click("Order book")
  expect not tab.overflows_horizontally(css(".data-table"))
  expect not tab.overflows_horizontally(css("dialog"))
}

test "on an upright phone, the glow of the last ten seconds keeps off the storm's labels" {
  set_time_limit(120s)
  tab = open_game()
  resume_after(tab, 77, [], 10s)
  for (width, height) in windows + [(360, 640)] {
    tab.resize(width, height)
    (layout, glows) = (layout_of(width, height), tab.bounding_boxes(css(".glow")))
    if layout.is_narrow() {
      // The warm air's label runs on below the field.
      field = layout.field()
      labels = BoundingBox {
        x: 0.0,
        y: field.top,
        width: layout.width,
        height: field.height() + 48.0,
      }

      expect glows.size == 2
        and glows.all(glow => glow.height >= 80.0 and not glow.overlaps(labels))
    } else {
      expect glows[0].width == layout.width and glows[0].height == layout.height
    }
  }
}
