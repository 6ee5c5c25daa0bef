// Choosing a tool, and using Carve and Moisten.
import test_tabs { BrowserTab, becomes_true, css, open_blank_tab, wait }
import ./helpers {
  blob_count, castle_figures, click_at, color, figure, hold, is_muddy, open_empty_ledge, open_with,
  pixels, point, water_figures,
}
import ../mud/helpers as mud { Placed, arch, column, save_of, slab }

with test_tabs

fn chosen(tab: BrowserTab) -> List<Text> { tab.texts(css(".tools [aria-pressed=true]")) }

test "the page opens with Dribble, and a button or a key chooses each tool" {
  tab = open_empty_ledge()
  expect chosen(tab) == ["Dribble"]
  for tool in ["Carve", "Moisten", "Dribble"] {
    tab.click(tool)
    expect chosen(tab) == [tool]
  }

  for (key, tool) in [("c", "Carve"), ("d", "Dribble"), ("m", "Moisten")] {
    tab.press(key)
    expect chosen(tab) == [tool]
  }
}

test "a click carves three blobs out of the column, and its top lands on its stump" {
  tab = open_with("Carve", column(460.0))
  expect castle_figures(tab) == ["10.0 cm", "0", "10", "1,990"]
  click_at(tab, 460.0, 45.0)
  expect castle_figures(tab) == ["3.0 cm", "0", "7", "1,993"]
  wait(2s)

  // It dents the stump a little as it lands.
  expect castle_figures(tab) == ["6.9 cm", "0", "7", "1,993"]
}

test "a drag in a single move carves its whole path" {
  tab = open_with("Carve", column(460.0))
  point(tab, 360.0, 440.0)
  tab.pointer_down()
  point(tab, 560.0, 440.0)
  tab.pointer_up()
  expect castle_figures(tab) == ["4.0 cm", "0", "8", "1,992"]
}

test "a finger carves too, and only while it's down" {
  tab = open_with("Carve", column(460.0))
  for x in [360.0, 560.0] {
    tab.finger_down(css("canvas"), pixels(tab, x), pixels(tab, 440.0))
    tab.finger_up()
  }

  expect blob_count(tab) == 10
  tab.finger_down(css("canvas"), pixels(tab, 360.0), pixels(tab, 440.0))
  tab.finger_move(css("canvas"), pixels(tab, 560.0), pixels(tab, 440.0))
  tab.finger_up()
  expect blob_count(tab) == 8
}

test "an arch stands until its second foot is carved" {
  tab = open_with("Carve", arch())
  click_at(tab, 430.0, 5.0)
  wait(1s)
  expect castle_figures(tab) == ["10.0 cm", "0", "23", "1,977"] and not is_muddy(tab, 430.0, 485.0)
  click_at(tab, 490.0, 5.0)
  wait(1s)
  expect castle_figures(tab) == ["8.0 cm", "0", "21", "1,979"] and is_muddy(tab, 430.0, 485.0)
}

test "Carve that's held still takes what falls into it" {
  tab = open_with("Carve", column(460.0))
  hold(tab, 460.0, 445.0, 1s)
  expect castle_figures(tab) == ["3.0 cm", "0", "3", "1,997"]
}

test "a carved blob's water is drained at that moment" {
  tab = open_with("Carve", [Placed { x: 400.0, height: 5.0, units: 400 }])
  (in_mud, drained) = (figure(tab, "In the mud"), figure(tab, "Drained"))
  others = water_figures(tab)[2..].list()
  click_at(tab, 400.0, 5.0)
  expect in_mud > 300
    and (figure(tab, "In the mud"), figure(tab, "Drained")) == (0, drained + in_mud)
  expect water_figures(tab)[2..] == others
}

test "both tools work with no blobs left, and carving one lets just one more be dribbled" {
  set_time_limit(2m)
  tab = open_with("Moisten", slab(1999, 150.0, 55) + [Placed { x: 780.0, height: 5.0 }])
  click_at(tab, 780.0, 5.0)
  expect (figure(tab, "Blobs left"), figure(tab, "Units poured")) == (0, 80)
  tab.click("Carve")
  click_at(tab, 780.0, 5.0)
  expect figure(tab, "Blobs left") == 1
  tab.click("Dribble")
  hold(tab, 780.0, 400.0, 1s)
  expect (figure(tab, "Blobs left"), figure(tab, "Units poured")) == (0, 740)
}

test "Moisten gives a dose at the press, and then ten a second until it's let go" {
  tab = open_with("Moisten", [Placed { x: 400.0, height: 5.0 }])
  point(tab, 400.0, 470.0)
  tab.pointer_down()
  expect water_figures(tab) == ["80", "0", "0", "80"]
  wait(1s)
  tab.pointer_up()
  wait(500ms)
  expect figure(tab, "Units poured") == 880
}

test "a moistened blob softens, is still soft after a reload, and sets again" {
  tab = open_with("Moisten", [Placed { x: 400.0, height: 5.0 }])
  tab.click("Tint the wet")
  point(tab, 400.0, 485.0)
  tab.pointer_down()
  wait(1s)
  expect figure(tab, "Soft") == 1
  wait(1s)
  expect color(tab, 400.0, 485.0).b > color(tab, 400.0, 485.0).r + 60
  tab.pointer_up()
  poured = figure(tab, "Units poured")
  tab.reload()
  expect poured > 1000 and (figure(tab, "Soft"), figure(tab, "Units poured")) == (1, poured)
  expect becomes_true(5s, () => figure(tab, "Set") == 1)
}

test "a stroke keeps its tool, and the next one has the tool that was chosen meanwhile" {
  tab = open_with("Carve", [Placed { x: 400.0, height: 5.0 }, Placed { x: 600.0, height: 5.0 }])
  point(tab, 300.0, 480.0)
  tab.pointer_down()
  tab.press("m")
  point(tab, 400.0, 480.0)
  wait(300ms)
  tab.pointer_up()
  expect chosen(tab) == ["Moisten"] and (blob_count(tab), figure(tab, "Units poured")) == (1, 0)
  click_at(tab, 600.0, 10.0)
  expect (blob_count(tab), figure(tab, "Units poured")) == (1, 80)
}

test "the arrow keys and Space work both tools where the hand can't go" {
  (x, height, from_x, from_y, key) = each(
    (400.0, 5.0, 400.0, 400.0, "down"),
    (815.0, -50.0, 815.0, 400.0, "down"),
    (115.0, 480.0, 115.0, 100.0, "up"),
  )

  tab = open_with("Moisten", [Placed { x, height }])
  for (tool, label) in [("m", "Units poured"), ("c", "Blobs left")] {
    before = figure(tab, label)
    tab.press(tool)
    point(tab, from_x, from_y)
    tab.focus(css("canvas"))
    tab.key_down("space")
    tab.key_down(key)
    expect becomes_true(2s, () => figure(tab, label) > before)
    tab.key_up(key)
    tab.key_up("space")
  }
}

test "with Space held, a jump from the arrow keys' place to the pointer's carves nothing between" {
  tab = open_with("Carve", column(460.0))
  point(tab, 400.0, 440.0)
  tab.focus(css("canvas"))
  tab.key_down("right")
  wait(1s)
  tab.key_up("right")
  tab.key_down("space")
  point(tab, 401.0, 440.0)
  expect blob_count(tab) == 10
  point(tab, 560.0, 440.0)
  expect blob_count(tab) == 8
}

fn is_white(tab: BrowserTab, x: F64, y: F64) -> Bool {
  seen = color(tab, x, y)
  min(seen.r, seen.b) > 225
}

test "a ring shows each tool's reach, and the hand isn't drawn" {
  (tool, reach, other) = each(("Carve", 12.0, 20.0), ("Moisten", 20.0, 12.0))
  tab = open_empty_ledge()
  tab.click("Tint the wet")
  point(tab, 400.0, 250.0)
  wait(200ms)
  expect color(tab, 388.0, 202.0).r > 180
  tab.press(tool[..1].lower_ascii())
  wait(200ms)
  expect color(tab, 388.0, 202.0).r < 120
  expect is_white(tab, 400.0 - reach, 250.0) and is_white(tab, 400.0, 250.0 + reach)
  expect not is_white(tab, 400.0 - other, 250.0)
}

fn picture_from(tab: BrowserTab) -> List<u8> {
  count = tab.downloads().size
  tab.fire_event("Save a picture", "click")
  expect becomes_true(10s, () => tab.downloads().size > count)
  tab.downloads()[count].body
}

test "a saved picture has no tool, ring, crumbs or drops" {
  set_time_limit(2m)
  tab = open_blank_tab()
  tab.set_reduced_motion(true)
  tab.store(:local, "castle", save_of([Placed { x: 400.0, height: 5.0 }]))
  tab.visit("/")
  tab.click("Carve")
  click_at(tab, 400.0, 10.0)
  with_crumbs = picture_from(tab)
  wait(1s)
  tab.click("Moisten")
  point(tab, 600.0, 300.0)
  tab.pointer_down()
  wait(300ms)
  expect picture_from(tab) == with_crumbs
}
