import test_tabs { css, open_tab, wait }

test "a click drops a blob, which is painted where it lands" with test_tabs {
  tab = open_tab("/")
  tab.resize(1400, 950)
  tab.point_at(css("canvas"), 600.0, 300.0)
  tab.pointer_down()
  tab.pointer_up()
  bare = tab.color_at(css("canvas"), 600.0, 727.0)
  expect (bare.r - bare.b).abs() < 15
  wait(2s)
  muddy = tab.color_at(css("canvas"), 600.0, 727.0)
  expect muddy.r > muddy.b + 25
}
