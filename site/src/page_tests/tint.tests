// "Tint the wet", and reading a blob by it.
import test_tabs { BrowserTab, becomes_true, css, wait }
import ./helpers { color, figure, hold, is_muddy, open_empty_ledge, open_with, point }
import ../mud/helpers as mud { Placed }
import ../vector { Vector }

with test_tabs

test "the tint shows a blob in blue until it sets, and reads its water" {
  tab = open_empty_ledge()
  tab.type("Runniness", "1000")
  hold(tab, 400.0, 440.0, 0s)
  expect tab.count(css(".legend")) == 0
  tab.click("Tint the wet")
  wait(600ms)
  expect tab.texts(css("output")) == ["Point at a blob to read it."]
  point(tab, 400.0, 485.0)
  expect tab.texts(css("output")) == ["This blob: {figure(tab, "In the mud")} units, soft"]
  expect color(tab, 400.0, 485.0).b > color(tab, 400.0, 485.0).r + 60

  wait(4s)
  expect tab.texts(css("output")) == ["This blob: {figure(tab, "In the mud")} units, set"]
  expect color(tab, 400.0, 485.0).b < color(tab, 400.0, 485.0).r
}

test "turning the tint off brings the mud's own color back" {
  tab = open_empty_ledge()
  tab.type("Runniness", "1000")
  tab.click("Tint the wet")
  hold(tab, 400.0, 440.0, 0s)
  wait(600ms)
  expect not is_muddy(tab, 400.0, 485.0)
  tab.click("Tint the wet")
  wait(100ms)
  expect is_muddy(tab, 400.0, 485.0) and figure(tab, "Soft") == 1
}

// Holds an arrow key, and says whether the tint reads a blob on the way.
fn reads_a_blob(tab: BrowserTab, key: Str) -> Bool {
  tab.focus(css("canvas"))
  tab.key_down(key)
  becomes_true(3s, () => tab.texts(css("output")) == ["This blob: 0 units, set"])
}

test "the arrow keys can read a blob that's lying on the ledge" {
  tab = open_with("Tint the wet", [Placed { x: 370.0, height: 5.0 }])
  expect reads_a_blob(tab, "down")
}

test "the arrow keys can read a blob beyond the hand's reach on any side, and a ring shows which" {
  (x, y, from_x, from_y, key) = each(
    (400, 485, 400.0, 400.0, "down"),
    (815, 540, 815.0, 400.0, "down"),
    (115, 10, 115.0, 100.0, "up"),
    (700, 485, 600.0, 485.0, "right"),
    (115, 485, 200.0, 485.0, "left"),
  )

  tab = open_with("Tint the wet", [Placed { x: F64(x), height: 490.0 - F64(y) }])
  point(tab, from_x, from_y)
  expect reads_a_blob(tab, key)
  tab.key_up(key)

  // The ring is white. It has stopped somewhere near the blob, on its way there.
  blob = Vector { x: F64(x), y: F64(y) }
  back = (Vector { x: from_x, y: from_y } - blob).direction()
  near = List.filled_by(40, step => blob + back * (F64(step) / 2.0))
  expect near.map(at => color(tab, at.x, at.y)).any(it => min(it.r, it.b) > 225)
}

test "the ruler's figures and marks stand out from the wall at least as well with the tint on" {
  tab = open_empty_ledge()
  for (left, right) in [(60, 90), (96, 108)] {
    var spreads = List<Int>()
    for _ in 0..2 {
      greens = List.filled_by(right - left, i => color(tab, F64(left + i), 390.0).g)
      wall = color(tab, 92.0, 375.0).g
      spreads.push(greens.map(green => (green - wall).abs()).max() else 0)
      tab.click("Tint the wet")
      wait(200ms)
    }

    expect spreads[1] >= spreads[0] > 20
  }
}
