import test_tabs { css, open_tab, wait }

with test_tabs

test "the pegboard is drawn with its pieces" {
  tab = open_tab("/")
  wait(100ms)
  bowl = tab.color_at(css("canvas"), 246.0 + 22.0, 294.0)
  expect bowl.b > 140 and bowl.r < 80
}
