import test_tabs { wait }
import ./helpers {
  all_figures, blob_count, castle_figures, click_at, figure, hold, is_muddy, open_beside,
  open_empty_ledge, open_with, point,
}
import ../mud/helpers as mud { Placed, column }

with test_tabs

const whole_column: List<Text> = ["10.0 cm", "0", "10", "1,990"]

test "Take back stands a fallen column up again, and that's saved at once" {
  tab = open_with("Carve", column(460.0))
  expect tab.is_disabled("Take back")
  click_at(tab, 460.0, 45.0)
  wait(2s)
  expect not is_muddy(tab, 460.0, 395.0)
  each(tab.click("Take back"), tab.press("z"))
  expect castle_figures(tab) == whole_column and tab.is_disabled("Take back")
  other = open_beside()
  expect castle_figures(other) == whole_column and is_muddy(tab, 460.0, 395.0)
}

test "each stroke of each tool is taken back in turn, with its water" {
  tab = open_with("Moisten", column(460.0))
  var figures = List<List<Text>>()
  for (tool, height) in [("Moisten", 95.0), ("Dribble", 200.0), ("Carve", 100.0)] {
    tab.click(tool)
    figures.push(all_figures(tab))
    hold(tab, 460.0, 490.0 - height, 300ms)
    wait(1s)
  }

  for expected in figures.reversed() {
    expect all_figures(tab) != expected
    tab.click("Take back")
    expect all_figures(tab) == expected
  }
}

test "strokes that changed nothing are skipped" {
  tab = open_empty_ledge()
  click_at(tab, 400.0, 50.0)
  wait(10s)
  figures = all_figures(tab)
  for tool in ["Moisten", "Carve"] {
    tab.click(tool)
    hold(tab, 600.0, 200.0, 1s)
    expect all_figures(tab) == figures
  }

  tab.click("Take back")
  expect (blob_count(tab), figure(tab, "Units poured")) == (0, 0)
  tab.reload()
  wait(200ms)
  expect (blob_count(tab), figure(tab, "Units poured")) == (0, 0)
}

test "a stroke in the sky isn't counted for what the swallows and the air did meanwhile" {
  tab = open_with(each("Carve", "Moisten"), [Placed { x: 400.0, height: 5.0, units: 900 }])
  tab.click("Call the swallows")
  hold(tab, 600.0, 200.0, 2s)
  expect blob_count(tab) == 2 and tab.is_disabled("Take back")
  tab.press("z")
  expect tab.is_visible("Shoo the swallows")
}

test "a dribble whose first blob had to wait for room can be taken back" {
  tab = open_empty_ledge()
  click_at(tab, 400.0, 200.0)
  hold(tab, 400.0, 290.0, 500ms)
  expect blob_count(tab) > 1
  tab.click("Take back")
  expect blob_count(tab) == 1
}

test "twenty strokes are taken back, and another window's stroke forgets them" {
  set_time_limit(4m)
  first = open_empty_ledge()
  for i in 0..21 { click_at(first, 200.0 + 25.0 * F64(i), 50.0) }
  for left in reverse 1..=20 {
    first.click("Take back")
    expect blob_count(first) == left
  }

  expect first.is_disabled("Take back")
  click_at(first, 600.0, 50.0)
  wait(1s)
  second = open_beside()
  wait(2s)
  expect is_muddy(first, 200.0, 485.0) and is_muddy(first, 600.0, 485.0)
  expect first.is_enabled("Take back")
  second.click("Carve")
  click_at(second, 600.0, 8.0)
  wait(200ms)
  expect blob_count(first) == 1 and not is_muddy(first, 600.0, 485.0)
  expect first.is_disabled("Take back")
}

test "Take back does nothing during a stroke, and a held Z takes back just one" {
  tab = open_empty_ledge()
  for x in [300.0, 400.0] { click_at(tab, x, 50.0) }
  point(tab, 500.0, 440.0)
  tab.pointer_down()
  expect tab.is_disabled("Take back")
  tab.press("z")
  tab.pointer_up()
  wait(200ms)
  expect blob_count(tab) == 3
  tab.key_down("z")
  tab.key_repeat("z")
  tab.key_up("z")
  expect blob_count(tab) == 2
}

test "Take back sends the swallows away" {
  tab = open_empty_ledge()
  click_at(tab, 400.0, 50.0)
  tab.click("Call the swallows")
  wait(2s)
  tab.click("Take back")
  wait(3s)
  expect blob_count(tab) == 0 and tab.is_visible("Call the swallows")
}

test "Clear, Undo, Swap back and a reload each forget the strokes" {
  tab = open_empty_ledge()
  for i, step in ["Clear", "Undo", "Swap back", "reload"] {
    click_at(tab, 300.0 + 50.0 * F64(i), 50.0)
    wait(200ms)
    expect tab.is_enabled("Take back")
    if step == "reload" { tab.reload() } else { tab.click(step) }
    expect tab.is_disabled("Take back")
  }
}

test "a stroke that's held through a Clear is taken back to the empty ledge" {
  tab = open_with("Dribble", column(600.0))
  point(tab, 400.0, 300.0)
  tab.pointer_down()
  tab.fire_event("Clear", "click")
  wait(500ms)
  tab.pointer_up()
  expect 0 < blob_count(tab) < 10
  tab.click("Take back")
  expect blob_count(tab) == 0 and tab.is_disabled("Take back")
}
