import test_tabs { open_tab }

with test_tabs

test "no run of clicks and keys makes the page panic" {
  set_time_limit(120s)
  tab = open_tab("/")
  tab.set_frame_rate(2)
  tab.run_random_steps(60)
}
