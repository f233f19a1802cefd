import test_tabs { css, wait }
import ./playing { open_game }

with test_tabs

test "nothing overlaps or is cut off on a small screen" {
  (width, height) = each((320, 454), (320, 568), (390, 800), (667, 375))
  tab = open_game()
  tab.resize(width, height)
  wait(200ms)
  boxes =
    [".tools", ".docket", ".advice", ".updraft", ".size"].map(part => tab.bounding_box(css(part)))
  for i, box in boxes {
    expect box.x + box.width <= F64(width) and box.y + box.height <= F64(height)
    expect not boxes[..i].any(other => other.overlaps(box))
  }
}

test "the page survives random use" {
  set_time_limit(180s)
  tab = open_game()
  tab.set_frame_rate(1)
  tab.run_random_steps(30)
}
