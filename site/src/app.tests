import test_tabs { open_tab }

test "the page can be used at random without a panic" with test_tabs {
  set_time_limit(180s)
  open_tab("/").run_random_steps(60)
}
