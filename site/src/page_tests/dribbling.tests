// Dribble, its two sliders, and the figures that it changes.
import test_tabs { css, open_tab, wait }
import ./helpers {
  blob_count, castle_figures, figure, hold, is_muddy, open_empty_ledge, open_ledge, water_figures,
}
import ../mud/helpers as mud { save_of, slab }

with test_tabs

test "the first spire in README.md comes out as it says" {
  set_time_limit(4m)
  tab = open_tab("/")
  tab.click("Clear")
  tab.focus(css("canvas"))
  tab.key_down("space")
  wait(10s)
  tab.key_up("space")
  wait(5s)
  expect castle_figures(tab) == ["16.0 cm", "0", "71", "1,929"]
}

test "a click drops one blob, which is soft at first and then sets where it landed" {
  tab = open_empty_ledge()
  expect not is_muddy(tab, 400.0, 485.0)
  hold(tab, 400.0, 400.0, 0s)
  wait(800ms)
  expect castle_figures(tab) == ["0.0 cm", "1", "0", "1,999"]
  wait(2s)
  expect (figure(tab, "Soft"), figure(tab, "Set")) == (0, 1) and is_muddy(tab, 400.0, 485.0)

  // The first blob's radius is 5.05 mm, and it sticks 0.45 mm short of the stone.
  expect castle_figures(tab)[0] == "1.1 cm"
}

test "the sliders set how wet each blob is and how many fall, and all the water is accounted for" {
  tab = open_empty_ledge()
  tab.type("Runniness", "800")
  tab.type("Pace", "3")
  expect tab.texts(css("#mix, #pace")) == ["Runny, 800 units a blob", "3 blobs a second"]
  hold(tab, 400.0, 300.0, 2150ms)
  wait(1s)
  expect blob_count(tab) == 7 and figure(tab, "Units poured") == 5600

  shares = ["In the mud", "Drained", "Evaporated"].map(label => figure(tab, label))
  expect shares.sum() == 5600 and shares.all(share => share > 0)
  widths = tab.bounding_boxes(css(".shares span")).map(box => box.width)
  for i, share in shares {
    expect (widths[i] / widths.sum()).is_near(F64(share) / 5600.0, 0.01)
  }
}

test "mud that misses the ledge is all drained" {
  tab = open_empty_ledge()
  hold(tab, 860.0, 400.0, 0s)
  wait(2s)
  expect water_figures(tab) == ["0", "660", "0", "660"] and blob_count(tab) == 0
}

test "the mud runs out at 2,000 blobs, and clearing the ledge brings it back" {
  set_time_limit(2m)
  tab = open_ledge(save_of(slab(1998, 200.0, 60)))
  expect castle_figures(tab) == ["34.0 cm", "0", "1,998", "2"]
  hold(tab, 400.0, 100.0, 2s)
  expect figure(tab, "Blobs left") == 0 and figure(tab, "Units poured") == 1320
  expect tab.has_text(css(".hint"), "That's all the mud") and tab.is_disabled("Call the swallows")

  tab.click("Clear")
  hold(tab, 400.0, 100.0, 0s)
  wait(200ms)
  expect figure(tab, "Blobs left") == 1999 and tab.is_enabled("Call the swallows")
}

test "each mix has its name" {
  tab = open_empty_ledge()
  for (units, name) in [(480, "Stiff"), (580, "Creamy"), (740, "Runny"), (1000, "Slurry")] {
    tab.type("Runniness", "{units}")
    expect tab.texts(css("#mix")) == ["{name}, {units} units a blob"]
  }
}
