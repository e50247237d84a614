import test_tabs { css, open_tab, wait }

with test_tabs

test "the page opens on the first street" {
  tab = open_tab("/")
  wait(100ms)
  expect tab.is_visible("Puddle Lane")
  sky = tab.color_at(css("canvas"), 400.0, 2.0)
  expect sky.b > sky.r and sky.a == 255
}
