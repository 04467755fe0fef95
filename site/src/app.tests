import test_tabs { css, open_tab }

with test_tabs

test "a first visit shows contours, streams and a drop" {
  set_time_limit(2m)
  tab = open_tab("/")
  expect tab.count(css(".topo .contour")) >= 8 and tab.count(css(".stream")) >= 3
  expect tab.count(css(".drop")) == 1
}

test "random use never breaks the page" {
  set_time_limit(4m)
  open_tab("/").run_random_steps(60)
}
