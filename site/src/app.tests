import test_tabs
import ./playing { a_moment, open_game, resume_after }

with test_tabs

test "the page survives random use" {
  set_time_limit(180s)
  tab = open_game()
  if each(false, true) { resume_after(tab, 77, [80, 49], a_moment) }
  tab.set_frame_rate(1)
  tab.run_random_steps(30)
}
