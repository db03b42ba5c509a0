import test_tabs { css, open_tab, wait }

with test_tabs

test "the page opens on a painted scene" {
  tab = open_tab("/")
  wait(100ms)
  expect tab.color_at(css("#stage"), 5.0, 5.0).a == 255
}
