import test_tabs { css, open_tab }

with test_tabs

test "the page opens with five scraps, and only the opening on the tape" {
  tab = open_tab("/")
  expect tab.count(css(".scrap")) == 5
  expect tab.count(css(".off .scrap")) == 4
  expect tab.count(css(".tape .take-1")) > 0 and tab.count(css(".tape .take-2")) == 0
  expect tab.count(css(".splice")) == 0
}

test "nothing that's pressed at random breaks the page" {
  set_time_limit(120s)
  open_tab("/").run_random_steps(80)
}
