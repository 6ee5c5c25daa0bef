// The pointer and the keys on the canvas, and the picture that it shows.
import test_tabs { BrowserTab, becomes_true, css, open_blank_tab, wait }
import ./helpers {
  blob_count, color, figure, hold, is_dripping, is_muddy, open_empty_ledge, pixels, point,
}

with test_tabs

test "mud drips for as long as the pointer is held, even if it's let go outside the picture" {
  tab = open_empty_ledge()
  point(tab, 400.0, 300.0)
  expect not is_dripping(tab)
  tab.pointer_down()
  expect is_dripping(tab)
  point(tab, 400.0, -20.0)
  tab.pointer_up()
  expect not is_dripping(tab)
}

test "a right click drips nothing" {
  tab = open_empty_ledge()
  tab.right_click(css("canvas"))
  wait(300ms)
  expect blob_count(tab) == 0
}

test "a second finger neither moves the hand nor stops it, but an interruption stops it" {
  set_time_limit(2m)
  tab = open_empty_ledge()
  tab.finger_down(css("canvas"), pixels(tab, 300.0), pixels(tab, 400.0))
  tab.finger_down(css("canvas"), pixels(tab, 600.0), pixels(tab, 400.0), finger: 2)
  tab.finger_move(css("canvas"), pixels(tab, 610.0), pixels(tab, 400.0), finger: 2)
  tab.finger_up(finger: 2)
  expect is_dripping(tab)
  tab.cancel_touch()
  expect not is_dripping(tab)
  expect is_muddy(tab, 300.0, 485.0) and not is_muddy(tab, 610.0, 485.0)
}

test "the arrow keys move the hand, and the space bar dribbles" {
  tab = open_empty_ledge()
  point(tab, 600.0, 400.0)
  tab.focus(css("canvas"))
  tab.key_down("left")
  wait(2s)
  tab.key_up("left")
  tab.key_down("space")
  expect is_dripping(tab)
  tab.key_up("space")
  expect not is_dripping(tab) and is_muddy(tab, 300.0, 485.0)
}

test "the pointer and Space make one stroke, which lasts until both are let go" {
  tab = open_empty_ledge()
  tab.type("Pace", "2")
  point(tab, 400.0, 300.0)
  tab.pointer_down()
  wait(600ms)
  tab.key_down("space")
  wait(600ms)
  tab.pointer_up()
  expect blob_count(tab) == 3 and tab.is_disabled("Take back")
  wait(1s)
  expect blob_count(tab) == 5 and tab.is_disabled("Take back")
  tab.key_up("space")
  tab.click("Take back")
  expect blob_count(tab) == 0 and tab.is_disabled("Take back")
}

test "Space drips nothing with Ctrl, Alt or Meta" {
  tab = open_empty_ledge()
  tab.focus(css("canvas"))
  for keys in ["ctrl+space", "alt+space", "meta+space"] {
    tab.press(keys)
    wait(500ms)
    expect blob_count(tab) == 0
  }

  tab.press("space")
  wait(500ms)
  expect blob_count(tab) == 1
}

test "each arrow key moves the hand its own way" {
  (key, x, y) = each(
    ("left", 250.0, 250.0),
    ("right", 550.0, 250.0),
    ("up", 400.0, 100.0),
    ("down", 400.0, 400.0),
  )
  tab = open_empty_ledge()
  tab.click("Tint the wet")
  point(tab, 400.0, 250.0)
  tab.focus(css("canvas"))
  tab.key_down(key)
  wait(1s)
  tab.key_up(key)

  // The tint darkens all but the hand, whose palm is up and to the right of where it's aimed.
  expect color(tab, x + 24.0, y - 72.0).r > 200 and color(tab, 424.0, 178.0).r < 120
}

test "mud waits while its tab is hidden" {
  tab = open_empty_ledge()
  hold(tab, 400.0, 440.0, 0s)
  tab.hide()
  wait(10s)
  tab.show()
  wait(300ms)
  expect figure(tab, "Soft") == 1
}

fn sea_of(tab: BrowserTab) -> List<Int> {
  List.filled_by(40, step => color(tab, 830.0, 400.0 + 4.0 * F64(step)).r)
}

test "the sea is still for someone who has asked for less motion" {
  wants_calm = each(false, true)
  tab = open_blank_tab()
  tab.set_reduced_motion(wants_calm)
  tab.visit("/")
  tab.set_frame_rate(10)
  wait(200ms)
  before = sea_of(tab)
  wait(1500ms)
  expect (sea_of(tab) == before) == wants_calm
}

test "the hand lets go when the focus leaves with a key still down" {
  tab = open_empty_ledge()
  tab.focus(css("canvas"))
  tab.key_down("space")
  expect is_dripping(tab)
  tab.focus("Pace")
  expect not is_dripping(tab)
}

// How much redder than blue each pixel is, on a line out through the edge of a blob on the ledge.
fn edge_of(tab: BrowserTab, x: F64) -> List<Int> {
  List.filled_by(16, step => color(tab, x + 3.0 + F64(step) / 2.0, 485.0)).map(it => it.r - it.b)
}

// Drying changes a pixel by a few levels in a frame, and an edge that moves changes it by many.
fn is_wobbling(tab: BrowserTab, x: F64) -> Bool {
  for _ in 0..3 {
    before = edge_of(tab, x)
    wait(100ms)
    for i, warmth in edge_of(tab, x) {
      if (warmth - before[i]).abs() > 12 { return true }
    }
  }

  false
}

test "a blob on the ledge goes on wobbling in the picture until it has set" {
  tab = open_empty_ledge()
  tab.type("Runniness", "1000")
  hold(tab, 400.0, 440.0, 0s)
  wait(1500ms)
  expect is_wobbling(tab, 400.0) and figure(tab, "Soft") == 1
  wait(2s)
  expect figure(tab, "Set") == 1 and not is_wobbling(tab, 400.0)
}

test "the stone darkens under mud that's draining, and dries again" {
  tab = open_empty_ledge()
  dry = color(tab, 300.0, 506.0)
  tab.type("Runniness", "1000")
  hold(tab, 300.0, 440.0, 0s)
  wait(800ms)
  expect color(tab, 300.0, 506.0).r < dry.r - 10
  wait(10s)
  expect color(tab, 300.0, 506.0) == dry
}

test "a picture is saved once for each click, at the canvas's full size" {
  tab = open_empty_ledge()
  tab.click("Save a picture")
  expect becomes_true(10s, () => not tab.downloads().is_empty())
  wait(1s)
  [picture] = tab.downloads() else panic("there should be one download")
  expect picture.name == "mud-castle.png" and picture.body[1..4] == "PNG"
  expect (picture.body.be32(16), picture.body.be32(20)) == (some(1350), some(900))
}
