// The page as a whole: its hints, its layout, and random play.
import test_tabs { becomes_true, css, open_blank_tab }
import ./helpers {
  blob_count, castle_figures, figure, hold, open_empty_ledge, open_with, water_figures,
}
import ../mud/helpers as mud { Placed }

with test_tabs

test "an empty ledge has nothing to count" {
  tab = open_empty_ledge()
  expect castle_figures(tab) == ["0.0 cm", "0", "0", "2,000"]
  expect water_figures(tab) == ["0", "0", "0", "0"]
}

test "the hint follows the building" {
  tab = open_empty_ledge()
  expect tab.texts(css(".hint")) == ["Press and hold above the ledge to dribble."]
  hold(tab, 400.0, 400.0, 1s)
  expect tab.has_text(css(".hint"), "Go slowly")
  tab.type("Pace", "20")
  tab.pointer_down()
  expect becomes_true(8s, () => tab.has_text(css(".hint"), "staying soft inside"))
  expect 60 <= figure(tab, "Soft") <= 62
  tab.pointer_up()
  expect becomes_true(20s, () => tab.has_text(css(".hint"), "Go slowly"))
  expect 0 < figure(tab, "Soft") < 20
}

test "the hint suits the tool" {
  tab = open_empty_ledge()
  for (tool, words) in [
    ("Carve", "to carve"), ("Moisten", "to moisten"), ("Dribble", "to dribble"),
  ] {
    tab.click(tool)
    expect tab.has_text(css(".hint"), words)
  }
}

test "the hint says why the hand has stopped at the top of the picture, until it's moved away" {
  tab = open_with("Dribble", List.filled_by(45, i => Placed {
    x: 400.0,
    height: 5.0 + 10.0 * F64(i),
  }))

  hold(tab, 400.0, 300.0, 1s)
  expect blob_count(tab) == 45 and tab.has_text(css(".hint"), "reached the top")
  hold(tab, 600.0, 10.0, 1s)
  expect blob_count(tab) > 45 and tab.has_text(css(".hint"), "Go slowly")
}

test "the page fits a phone, and a laptop without scrolling" {
  tab = open_empty_ledge()
  tab.resize(360, 740)
  expect not tab.overflows_horizontally(css("html"))
  tab.resize(1280, 720)
  expect tab.bounding_box(css("main")).height <= 720.0
}

test "the whole picture and the four buttons fit on one screen of a phone, either way up" {
  set_time_limit(2m)
  tab = open_blank_tab()
  tab.add_touch_screen()
  tab.visit("/")
  for (long, short) in [(480, 320), (568, 260), (667, 331), (740, 360), (844, 390), (932, 430)] {
    for (width, height) in [(max(short, 320), long), (long, short)] {
      tab.resize(width, height)
      picture = tab.bounding_box(css("canvas"))
      buttons = tab.bounding_boxes(css(".tools button"))
      for box in buttons + [picture] {
        expect box.x >= 0.0 and box.x + box.width <= F64(width)
        expect box.y >= 0.0 and box.y + box.height <= F64(height)
      }

      expect buttons.size == 4
        and buttons.all(it => min(it.width, it.height) >= 44.0 and not it.overlaps(picture))
      expect picture.width > 0.4 * F64(width) and not tab.overflows_horizontally(css("html"))
    }
  }
}

test "with the tint on, the hint, the whole legend, the picture and the tools fit an upright phone" {
  set_time_limit(2m)
  tab = open_blank_tab()
  tab.add_touch_screen()
  tab.visit("/")
  tab.press("c")
  tab.press("w")
  for (width, height) in [(320, 480), (331, 667), (360, 740), (390, 844), (430, 932), (600, 620)] {
    tab.resize(width, height)
    expect tab.is_visible("Press or drag to carve mud away. Whatever you cut off falls.")
    expect tab.is_visible("Sets at 400 units, and softens at 480.")
    boxes = tab.bounding_boxes(css("canvas, .hint, .legend, .tools button"))
    expect boxes.size == 7
    for i, box in boxes {
      expect box.x >= 0.0 and box.x + box.width <= F64(width)
      expect box.y >= 0.0 and box.y + box.height <= F64(height)
      expect boxes[..i].all(other => not other.overlaps(box))
    }
  }
}

test "nothing that's clicked or typed at random breaks the page, or loses any water" {
  set_time_limit(3m)
  tab = open_empty_ledge()
  hold(tab, 400.0, 400.0, 2s)
  tab.run_random_steps(40)
  shares = ["In the mud", "Drained", "Evaporated"].map(label => figure(tab, label))
  expect shares.sum() == figure(tab, "Units poured")
}
