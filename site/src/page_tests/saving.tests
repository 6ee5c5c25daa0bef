// What a first visit finds, and what is still there after a reload.
import test_tabs { BrowserTab, css, open_blank_tab, open_tab, wait }
import ./helpers {
  all_figures, blob_at_600, blob_count, build_spire, castle_figures, click_at, figure, hold,
  is_muddy, ledge_of, open_beside, open_empty_ledge, open_ledge, open_with, point, saved_places,
}
import ../mud/helpers as mud { Placed, column, save_of }

with test_tabs

test "the castle and its water are still there after a reload, even a sudden one" {
  tab = open_empty_ledge()
  hold(tab, 400.0, 440.0, 500ms)
  wait(600ms)
  tab.reload()
  wait(200ms)
  expect blob_count(tab) == 4 and figure(tab, "Units poured") == 2640
  expect is_muddy(tab, 400.0, 485.0)
}

test "mud that has dried since it was last poured is still dry after a reload" {
  tab = open_empty_ledge()
  hold(tab, 400.0, 440.0, 0s)
  wait(7s)
  in_mud = figure(tab, "In the mud")
  tab.reload()
  wait(200ms)
  expect figure(tab, "Set") == 1 and figure(tab, "In the mud") <= in_mud < 100
}

test "a blob's tilt is drawn, and is still there after it has been saved again" {
  tab = open_ledge(save_of([Placed { x: 400.0, height: 5.0, radius: 6.0, tilt: -0.8 }]))
  expect is_muddy(tab, 406.0, 479.5) and not is_muddy(tab, 394.0, 479.5)
  hold(tab, 600.0, 440.0, 0s)
  tab.reload()
  wait(200ms)
  expect blob_count(tab) == 2
  expect is_muddy(tab, 406.0, 479.5) and not is_muddy(tab, 394.0, 479.5)
}

// The tool, the two sliders' values, and the tint's button if it's pressed.
fn choices_of(tab: BrowserTab) -> List<Text> {
  tab.texts(css(".tools [aria-pressed=true]"))
    + [tab.value("Runniness"), tab.value("Pace")]
    + tab.texts(css(".actions [aria-pressed=true]"))
}

test "a reload keeps the castle, but not the tool, the sliders or the tint" {
  tab = open_with("Moisten", column(460.0))
  tab.type("Runniness", "900")
  tab.type("Pace", "12")
  tab.click("Tint the wet")
  expect choices_of(tab) == ["Moisten", "900", "12", "Tint the wet"]
  tab.reload()
  wait(200ms)
  expect figure(tab, "Set") == 10 and is_muddy(tab, 460.0, 445.0)
  expect choices_of(tab) == ["Dribble", "660", "7"]
}

test "a first visit finds a castle, with the swallows at work" {
  tab = open_tab("/")
  wait(200ms)
  expect blob_count(tab) == 299 and figure(tab, "Units poured") == 196_700
  expect is_muddy(tab, 640.0, 440.0) and tab.is_visible("Shoo the swallows")

  wait(2s)
  tab.reload()
  wait(200ms)
  expect blob_count(tab) == 300 and tab.is_visible("Call the swallows")
}

test "the swallows wait to be called for someone who has asked for less motion" {
  tab = open_blank_tab()
  tab.set_reduced_motion(true)
  tab.visit("/")
  wait(200ms)
  expect blob_count(tab) == 299 and tab.is_visible("Call the swallows")
}

test "a castle that couldn't be saved is saved once there's room" {
  set_time_limit(2m)
  tab = open_empty_ledge()
  tab.set_storage_full(true)
  hold(tab, 400.0, 440.0, 0s)
  wait(12s)
  expect tab.is_visible("Your changes couldn't be saved on this device.") and blob_count(tab) == 1
  tab.set_storage_full(false)
  tab.reload()
  expect ledge_of(tab) == (1, 660, true, false)
}

test "mud that has set since the page was opened is still set after a reload" {
  tab = open_empty_ledge()
  hold(tab, 400.0, 440.0, 0s)
  tab.reload()
  wait(3s)
  expect figure(tab, "Set") == 1
  tab.reload()
  wait(200ms)
  expect figure(tab, "Set") == 1
}

type Mishap = no_room_for_mud | no_room_to_clear | reloaded_wet | left_wet_by_another_window

test "whatever has happened, a castle that has dried is just the same after a reload" {
  set_time_limit(5m)
  tab = open_ledge(blob_at_600)
  match Mishap.all[each(0..4)] {
    :no_room_for_mud => {
      tab.set_storage_full(true)
      hold(tab, 400.0, 440.0, 0s)
    }
    :no_room_to_clear => {
      tab.set_storage_full(true)
      tab.click("Clear")
    }
    :reloaded_wet => {
      hold(tab, 400.0, 440.0, 0s)
      tab.reload()
    }
    :left_wet_by_another_window => {
      other = open_beside()
      hold(other, 400.0, 440.0, 0s)
      other.close()
    }
  }

  wait(12s)
  expect figure(tab, "In the mud") == 0
  tab.set_storage_full(false)
  figures = all_figures(tab)
  tab.reload()
  wait(200ms)
  expect all_figures(tab) == figures
}

test "dry mud that's carved in a stroke that's still held is saved, though no water has changed" {
  set_time_limit(2m)
  first = open_with("Carve", column(460.0))
  second = open_beside()
  point(first, 360.0, 385.0)
  first.pointer_down()
  point(first, 560.0, 385.0)
  wait(2100ms)
  expect blob_count(second) == 9
  point(first, 360.0, 410.0)
  left = blob_count(first)
  first.reload()
  expect left < 9 and blob_count(first) == left
}

test "a dry piece that has fallen doesn't fall again after a reload" {
  tab = open_with("Carve", column(460.0))
  click_at(tab, 460.0, 45.0)
  wait(1s)
  landed = castle_figures(tab)
  tab.reload()
  expect castle_figures(tab) == landed and landed[0] != "3.0 cm"
}

test "a carved spire that's only just holding together is the same after a reload" {
  set_time_limit(5m)
  tab = open_empty_ledge()
  tab.press("3")
  build_spire(tab, 800ms, 8s)
  wait(40s)
  tab.press("c")
  click_at(tab, 372.0, 35.0)
  wait(10s)
  (figures, places) = (castle_figures(tab), saved_places(tab))
  expect figures[0] == "12.2 cm"
  tab.reload()
  tab.set_frame_rate(10)
  wait(15s)
  expect castle_figures(tab) == figures

  // A tap has the castle saved again, and moves no firm mud.
  tab.press("t")
  expect saved_places(tab) == places
}

test "muting is remembered, and the mud works just the same" {
  tab = open_empty_ledge()
  expect tab.attribute("Mute", "aria-pressed") == "false"
  tab.click("Mute")
  tab.reload()
  hold(tab, 400.0, 400.0, 0s)
  wait(1s)
  expect tab.attribute("Mute", "aria-pressed") == "true" and blob_count(tab) == 1
}
