import test_tabs { becomes_true, css, open_blank_tab, wait }
import ./helpers { blob_count, castle_figures, color, figure, hold, is_muddy, open_empty_ledge, open_ledge, open_with, point, water_figures }
import ../mud/helpers as mud { Placed, save_of, slab }

with test_tabs

test "an empty ledge has nothing to count" {
  tab = open_empty_ledge()
  expect castle_figures(tab) == ["0.0 cm", "0", "0", "2,000"]
  expect water_figures(tab) == ["0", "0", "0", "0"]
}

test "a click drops one blob, which is soft at first and then sets where it landed" {
  tab = open_empty_ledge()
  expect not is_muddy(tab, 400.0, 485.0)
  hold(tab, 400.0, 400.0, 0s)
  wait(800ms)
  expect castle_figures(tab) == ["0.0 cm", "1", "0", "1,999"]
  wait(2s)
  expect (figure(tab, "Soft"), figure(tab, "Set")) == (0, 1) and is_muddy(tab, 400.0, 485.0)

  // The first blob's radius is 5.05 mm, and it sticks 0.45 mm short of the stone.
  expect castle_figures(tab)[0] == "1.1 cm"
}

test "the sliders set how wet each blob is and how many fall, and all the water is accounted for" {
  tab = open_empty_ledge()
  tab.type("Runniness", "800")
  tab.type("Pace", "3")
  expect tab.texts(css("#mix, #pace")) == ["Runny, 800 units a blob", "3 blobs a second"]
  hold(tab, 400.0, 300.0, 2150ms)
  wait(1s)
  expect blob_count(tab) == 7 and figure(tab, "Units poured") == 5600

  shares = ["In the mud", "Drained", "Evaporated"].map(label => figure(tab, label))
  expect shares.sum() == 5600 and shares.all(share => share > 0)
  widths = tab.bounding_boxes(css(".shares span")).map(box => box.width)
  for i, share in shares {
    expect (widths[i] / widths.sum()).is_near(F64(share) / 5600.0, 0.01)
  }
}

test "mud that misses the ledge is all drained" {
  tab = open_empty_ledge()
  hold(tab, 860.0, 400.0, 0s)
  wait(2s)
  expect water_figures(tab) == ["0", "660", "0", "660"] and blob_count(tab) == 0
}

test "the tint shows a blob in blue until it sets, and reads its water" {
  tab = open_empty_ledge()
  tab.type("Runniness", "1000")
  hold(tab, 400.0, 440.0, 0s)
  expect tab.count(css(".legend")) == 0
  tab.click("Tint the wet")
  wait(600ms)
  expect tab.texts(css("output")) == ["Point at a blob to read it."]
  point(tab, 400.0, 485.0)
  expect tab.texts(css("output")) == ["This blob: {figure(tab, "In the mud")} units, soft"]
  expect color(tab, 400.0, 485.0).b > color(tab, 400.0, 485.0).r + 60

  wait(4s)
  expect tab.texts(css("output")) == ["This blob: {figure(tab, "In the mud")} units, set"]
  expect color(tab, 400.0, 485.0).b < color(tab, 400.0, 485.0).r
}

test "turning the tint off brings the mud's own color back" {
  tab = open_empty_ledge()
  tab.type("Runniness", "1000")
  tab.click("Tint the wet")
  hold(tab, 400.0, 440.0, 0s)
  wait(600ms)
  expect not is_muddy(tab, 400.0, 485.0)
  tab.click("Tint the wet")
  wait(100ms)
  expect is_muddy(tab, 400.0, 485.0) and figure(tab, "Soft") == 1
}

test "the swallows can be called and shooed, and their finished nest has chicks in it" {
  set_time_limit(2m)
  tab = open_empty_ledge()
  tab.click("Call the swallows")
  wait(3s)
  tab.click("Shoo the swallows")
  wait(3s)
  expect blob_count(tab) == 2 and figure(tab, "Units poured") == 960

  sky = color(tab, 142.0, 86.0)
  tab.click("Call the swallows")
  wait(35s)
  expect tab.is_disabled("The nest is finished") and is_muddy(tab, 150.0, 112.0)
  expect color(tab, 142.0, 86.0) != sky
  expect castle_figures(tab) == ["0.0 cm", "0", "27", "1,973"]
}

test "the hint follows the building" {
  tab = open_empty_ledge()
  expect tab.texts(css(".hint")) == ["Press and hold above the ledge to dribble."]
  hold(tab, 400.0, 400.0, 1s)
  expect tab.has_text(css(".hint"), "Go slowly")
  tab.type("Pace", "20")
  tab.pointer_down()
  expect becomes_true(8s, () => tab.has_text(css(".hint"), "staying soft inside"))
  expect 60 <= figure(tab, "Soft") <= 62
  tab.pointer_up()
  expect becomes_true(20s, () => tab.has_text(css(".hint"), "Go slowly"))
  expect 0 < figure(tab, "Soft") < 20
}

test "the hint suits the tool" {
  tab = open_empty_ledge()
  for (tool, words) in [
    ("Carve", "to carve"), ("Moisten", "to moisten"), ("Dribble", "to dribble"),
  ] {
    tab.click(tool)
    expect tab.has_text(css(".hint"), words)
  }
}

test "the hint says why the hand has stopped at the top of the picture, until it's moved away" {
  tab = open_with("Dribble", List.filled_by(45, i => Placed {
    x: 400.0,
    height: 5.0 + 10.0 * F64(i),
  }))

  hold(tab, 400.0, 300.0, 1s)
  expect blob_count(tab) == 45 and tab.has_text(css(".hint"), "reached the top")
  hold(tab, 600.0, 10.0, 1s)
  expect blob_count(tab) > 45 and tab.has_text(css(".hint"), "Go slowly")
}

test "the mud runs out at 2,000 blobs, and clearing the ledge brings it back" {
  set_time_limit(2m)
  tab = open_ledge(save_of(slab(1998, 200.0, 60)))
  expect castle_figures(tab) == ["34.0 cm", "0", "1,998", "2"]
  hold(tab, 400.0, 100.0, 2s)
  expect figure(tab, "Blobs left") == 0 and figure(tab, "Units poured") == 1320
  expect tab.has_text(css(".hint"), "That's all the mud") and tab.is_disabled("Call the swallows")

  tab.click("Clear")
  hold(tab, 400.0, 100.0, 0s)
  wait(200ms)
  expect figure(tab, "Blobs left") == 1999 and tab.is_enabled("Call the swallows")
}

test "each mix has its name" {
  tab = open_empty_ledge()
  for (units, name) in [(480, "Stiff"), (580, "Creamy"), (740, "Runny"), (1000, "Slurry")] {
    tab.type("Runniness", "{units}")
    expect tab.texts(css("#mix")) == ["{name}, {units} units a blob"]
  }
}

test "the page fits a phone, and a laptop without scrolling" {
  tab = open_empty_ledge()
  tab.resize(360, 740)
  expect not tab.overflows_horizontally(css("html"))
  tab.resize(1280, 720)
  expect tab.bounding_box(css("main")).height <= 720.0
}

test "the whole picture and the four buttons fit on one screen of a phone, either way up" {
  set_time_limit(2m)
  tab = open_blank_tab()
  tab.add_touch_screen()
  tab.visit("/")
  for (long, short) in [(480, 320), (568, 260), (667, 331), (740, 360), (844, 390), (932, 430)] {
    for (width, height) in [(max(short, 320), long), (long, short)] {
      tab.resize(width, height)
      picture = tab.bounding_box(css("canvas"))
      buttons = tab.bounding_boxes(css(".tools button"))
      for box in buttons + [picture] {
        expect box.x >= 0.0 and box.x + box.width <= F64(width)
        expect box.y >= 0.0 and box.y + box.height <= F64(height)
      }

      expect buttons.size == 4
        and buttons.all(it => min(it.width, it.height) >= 44.0 and not it.overlaps(picture))
      expect picture.width > 0.4 * F64(width) and not tab.overflows_horizontally(css("html"))
    }
  }
}

test "with the tint on, the hint, the whole legend, the picture and the tools fit an upright phone" {
  set_time_limit(2m)
  tab = open_blank_tab()
  tab.add_touch_screen()
  tab.visit("/")
  tab.press("c")
  tab.press("w")
  for (width, height) in [(320, 480), (331, 667), (360, 740), (390, 844), (430, 932), (600, 620)] {
    tab.resize(width, height)
    expect tab.is_visible("Press or drag to carve mud away. Whatever you cut off falls.")
    expect tab.is_visible("Sets at 400 units, and softens at 480.")
    boxes = tab.bounding_boxes(css("canvas, .hint, .legend, .tools button"))
    expect boxes.size == 7
    for i, box in boxes {
      expect box.x >= 0.0 and box.x + box.width <= F64(width)
      expect box.y >= 0.0 and box.y + box.height <= F64(height)
      expect boxes[..i].all(other => not other.overlaps(box))
    }
  }
}

test "muting is remembered, and the mud works just the same" {
  tab = open_empty_ledge()
  expect tab.attribute("Mute", "aria-pressed") == "false"
  tab.click("Mute")
  tab.reload()
  hold(tab, 400.0, 400.0, 0s)
  wait(1s)
  expect tab.attribute("Mute", "aria-pressed") == "true" and blob_count(tab) == 1
}

test "nothing that's clicked or typed at random breaks the page, or loses any water" {
  set_time_limit(3m)
  tab = open_empty_ledge()
  hold(tab, 400.0, 400.0, 2s)
  tab.run_random_steps(40)
  shares = ["In the mud", "Drained", "Evaporated"].map(label => figure(tab, label))
  expect shares.sum() == figure(tab, "Units poured")
}
