import test_tabs { open_tab }

test "the page can be used at random without a panic" with test_tabs {
  open_tab("/").run_random_steps(60)
}
