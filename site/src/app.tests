// These read the canvas's pixels back.
import test_tabs { css, open_tab, wait }

with test_tabs

test "the sky is above, and the deep sea below" {
  tab = open_tab("/")
  tab.resize(800, 600)
  wait(100ms)
  (sky, deep) = (tab.color_at(css("canvas"), 5.0, 280.0), tab.color_at(css("canvas"), 5.0, 595.0))
  expect sky.r > 180 and deep.r < 40 and deep.b > deep.r
}
