import random
import test_tabs { BrowserTab, css, open_blank_tab, open_tab, wait }
import ./helpers {
  all_figures, blob_count, castle_figures, click_at, figure, hold, is_muddy, open_beside,
  open_empty_ledge, open_ledge, open_with, point, saved_places, water_figures,
}
import ../mud/helpers as mud { Placed, column, save_of }

with test_tabs

test "the castle and its water are still there after a reload, even a sudden one" {
  tab = open_empty_ledge()
  hold(tab, 400.0, 440.0, 500ms)
  wait(600ms)
  tab.reload()
  wait(200ms)
  expect blob_count(tab) == 4 and figure(tab, "Units poured") == 2640
  expect is_muddy(tab, 400.0, 485.0)
}

test "mud that has dried since it was last poured is still dry after a reload" {
  tab = open_empty_ledge()
  hold(tab, 400.0, 440.0, 0s)
  wait(7s)
  in_mud = figure(tab, "In the mud")
  tab.reload()
  wait(200ms)
  expect figure(tab, "Set") == 1 and figure(tab, "In the mud") <= in_mud < 100
}

test "a blob's tilt is drawn, and is still there after it has been saved again" {
  tab = open_ledge(save_of([Placed { x: 400.0, height: 5.0, radius: 6.0, tilt: -0.8 }]))
  expect is_muddy(tab, 406.0, 479.5) and not is_muddy(tab, 394.0, 479.5)
  hold(tab, 600.0, 440.0, 0s)
  tab.reload()
  wait(200ms)
  expect blob_count(tab) == 2
  expect is_muddy(tab, 406.0, 479.5) and not is_muddy(tab, 394.0, 479.5)
}

// The tool, the two sliders' values, and the tint's button if it's pressed.
fn choices_of(tab: BrowserTab) -> List<Text> {
  tab.texts(css(".tools [aria-pressed=true]"))
    + [tab.value("Runniness"), tab.value("Pace")]
    + tab.texts(css(".actions [aria-pressed=true]"))
}

test "a reload keeps the castle, but not the tool, the sliders or the tint" {
  tab = open_with("Moisten", column(460.0))
  tab.type("Runniness", "900")
  tab.type("Pace", "12")
  tab.click("Tint the wet")
  expect choices_of(tab) == ["Moisten", "900", "12", "Tint the wet"]
  tab.reload()
  wait(200ms)
  expect figure(tab, "Set") == 10 and is_muddy(tab, 460.0, 445.0)
  expect choices_of(tab) == ["Dribble", "660", "7"]
}

test "clearing empties the ledge for good, unless it's undone" {
  tab = open_empty_ledge()
  expect tab.is_disabled("Clear")
  hold(tab, 400.0, 440.0, 500ms)
  wait(600ms)
  tab.click("Clear")
  wait(200ms)
  expect water_figures(tab) == ["0", "0", "0", "0"] and not is_muddy(tab, 400.0, 485.0)

  tab.click("Undo")
  wait(200ms)
  expect figure(tab, "Units poured") == 2640 and is_muddy(tab, 400.0, 485.0)
  expect not tab.is_visible("Swap back")

  tab.click("Clear")
  tab.reload()
  wait(200ms)
  expect blob_count(tab) == 0
}

test "Undo is offered for ten seconds, and after that nothing brings the castle back" {
  set_time_limit(2m)
  tab = open_with("Clear", column(400.0))
  point(tab, 200.0, 200.0)
  tab.focus(css("canvas"))
  wait(9s)
  expect tab.is_visible("Undo")
  wait(2s)
  expect not tab.is_visible("Undo")
  tab.press("z")
  wait(200ms)
  expect blob_count(tab) == 0 and tab.is_disabled("Clear")
}

// Clears a castle of 4 blobs at 400, and dribbles one of 8 blobs at 600.
fn clear_and_rebuild(tab: BrowserTab) {
  hold(tab, 400.0, 440.0, 500ms)
  wait(600ms)
  tab.click("Clear")
  hold(tab, 600.0, 400.0, 1100ms)
  wait(600ms)
}

// The blobs, the water poured, and whether there's mud at 400 and at 600.
fn ledge_of(tab: BrowserTab) -> (Int, Int, Bool, Bool) {
  wait(200ms)
  (
    blob_count(tab),
    figure(tab, "Units poured"),
    is_muddy(tab, 400.0, 485.0),
    is_muddy(tab, 600.0, 485.0),
  )
}

const first_built = (4, 2640, true, false)
const second_built = (8, 5280, false, true)

test "Undo takes off the mud that was dribbled after Clear, and the two can be swapped back" {
  tab = open_empty_ledge()
  clear_and_rebuild(tab)
  tab.click("Undo")
  expect ledge_of(tab) == first_built and tab.is_visible("That took 8 blobs off the ledge.")
  tab.click("Swap back")
  expect ledge_of(tab) == second_built and tab.is_visible("That took 4 blobs off the ledge.")
  tab.reload()
  expect ledge_of(tab) == second_built
}

test "the castle that Undo brought back stays, once the offer to swap has run out" {
  set_time_limit(2m)
  tab = open_empty_ledge()
  clear_and_rebuild(tab)
  tab.click("Undo")
  expect tab.is_visible("Swap back")
  point(tab, 200.0, 200.0)
  tab.focus(css("canvas"))
  wait(11s)
  expect not tab.is_visible("Swap back")
  tab.reload()
  expect ledge_of(tab) == first_built
}

test "Undo doesn't wipe out what another tab has built since Clear" {
  set_time_limit(4m)
  first = open_empty_ledge()
  hold(first, 400.0, 440.0, 500ms)
  wait(2s)
  first.click("Clear")
  second = open_beside()
  hold(second, 600.0, 400.0, 1100ms)
  wait(3s)
  first.click("Undo")
  expect ledge_of(first) == first_built and ledge_of(second) == first_built
  first.click("Swap back")
  expect ledge_of(first) == second_built and ledge_of(second) == second_built
}

test "clearing sends the swallows away, so the ledge stays empty" {
  tab = open_empty_ledge()
  tab.click("Call the swallows")
  wait(2s)
  tab.click("Clear")
  wait(3s)
  expect blob_count(tab) == 0 and tab.is_visible("Call the swallows")
}

test "two tabs share one castle, and the idle one doesn't undo the other's work" {
  set_time_limit(4m)
  first = open_empty_ledge()
  hold(first, 400.0, 440.0, 500ms)
  wait(2s)
  second = open_tab("/")
  second.set_frame_rate(10)
  hold(second, 600.0, 440.0, 0s)
  wait(6s)
  expect (blob_count(first), blob_count(second)) == (5, 5)

  hold(first, 200.0, 440.0, 0s)
  wait(6s)
  expect (blob_count(first), blob_count(second)) == (6, 6)
}

test "a first visit finds a castle, with the swallows at work" {
  tab = open_tab("/")
  wait(200ms)
  expect blob_count(tab) == 299 and figure(tab, "Units poured") == 196_700
  expect is_muddy(tab, 640.0, 440.0) and tab.is_visible("Shoo the swallows")

  wait(2s)
  tab.reload()
  wait(200ms)
  expect blob_count(tab) == 300 and tab.is_visible("Call the swallows")
}

test "the swallows wait to be called for someone who has asked for less motion" {
  tab = open_blank_tab()
  tab.set_reduced_motion(true)
  tab.visit("/")
  wait(200ms)
  expect blob_count(tab) == 299 and tab.is_visible("Call the swallows")
}

test "a save whose water doesn't add up gives way to the first castle" {
  expect blob_count(open_ledge(`{"blobs":[],"water":{"poured":5}}`)) == 299
}

test "a save that can't be read is kept as it was, once the first castle is saved in its place" {
  unreadable = `{"blobs":[],"water":{"poured":5}}`
  tab = open_ledge(unreadable)
  expect blob_count(tab) == 299
  tab.press("t")
  tab.reload()
  expect tab.stored(:local, "castle.unread") == unreadable and saved_places(tab).size == 299
}

test "a save with one id twice, or a blob far inside the wall, gives way to the first castle" {
  (id, x, count) = each((1, 410.0, 2), (0, 410.0, 299), (1, 40.0, 299))
  saved = save_of([Placed { x: 400.0, height: 5.0 }, Placed { x, height: 5.0, id }])
  expect blob_count(open_ledge(saved)) == count
}

test "a save that has no room to count more water doesn't stop the page" {
  tab = open_ledge(save_of([], drained: Int.max_value() - 800))
  before = blob_count(tab)
  hold(tab, 300.0, 400.0, 500ms)
  wait(200ms)
  expect blob_count(tab) >= before + 4
}

test "a save with a hundred blobs on one spot gives way to the first castle" {
  tab = open_ledge(save_of(List.filled(100, Placed { x: 400.0, height: 5.0 })))
  expect blob_count(tab) == 299
}

test "a save's mud can be cleared, even if it says that no water was poured" {
  tab = open_ledge(save_of([Placed { x: 600.0, height: 5.0, radius: 6.0 }]))
  expect blob_count(tab) == 1
  tab.click("Clear")
  expect blob_count(tab) == 0
}

test "swallows at work in one window don't wipe out what's dribbled in another" {
  set_time_limit(4m)
  first = open_empty_ledge()
  second = open_tab("/")
  second.set_frame_rate(10)
  first.click("Call the swallows")
  wait(each(3s, 4s))
  hold(second, 600.0, 440.0, 0s)
  wait(6s)
  expect is_muddy(first, 600.0, 485.0) and is_muddy(second, 600.0, 485.0)
}

test "mud that was dribbled a moment ago isn't lost by dribbling in another window" {
  set_time_limit(4m)
  (first, second) = (open_empty_ledge(), open_beside())
  hold(first, 400.0, 440.0, 500ms)
  wait(400ms)
  hold(second, 600.0, 440.0, 0s)
  wait(3s)
  expect (blob_count(first), blob_count(second)) == (5, 5)
}

test "a window in which mud is only drying doesn't shoo another's swallows" {
  set_time_limit(4m)
  (first, second) = (open_empty_ledge(), open_beside())
  hold(first, 400.0, 440.0, 500ms)
  wait(2500ms)
  second.click("Call the swallows")
  wait(3s)
  expect second.is_visible("Shoo the swallows") and blob_count(second) == 6
}

type Deed = dribble | tap | call_swallows | clear | reload

const deeds: List<Deed> = [:dribble, :dribble, :dribble, :tap, :call_swallows, :clear, :reload]

// Each game is slow, so these are drawn from a few seeds, and aren't the test's parameters.
test "whatever is done in two windows, both show all that has been built" {
  set_time_limit(10m)
  var rng = random.new(each(1, 2, 3))
  tabs = [open_empty_ledge(), open_beside()]
  places = List.filled_by(10, i => 250.0 + 55.0 * F64(i))
  var is_built = List.filled(places.size, false)
  for turn, x in places {
    tab = tabs[rng.below(2)]
    var has_called = false
    match deeds[rng.below(deeds.size)] {
      :dribble => {
        hold(tab, x, 440.0, 0s)
        is_built[turn] = true
      }
      :tap => tab.click("Tap the ledge")
      :call_swallows => if tab.is_visible("Call the swallows") {
        tab.click("Call the swallows")
        has_called = true
      }
      :clear => if tab.is_enabled("Clear") {
        tab.click("Clear")
        is_built.fill(false)
      }
      :reload => tab.reload()
    }

    wait(100ms * (6 + rng.below(15)))
    if has_called { expect tab.is_visible("Shoo the swallows") }
    for seen in tabs {
      expect places.map(it => is_muddy(seen, it, 485.0)) == is_built
    }
  }
}

// A browser freezes a tab that's out of sight, and doesn't tell it what others have saved.
fn miss_a_save(tab: BrowserTab, saved: Str) {
  tab.hide()
  tab.store(:local, "castle", saved, is_heard: false)
  wait(100ms)
  tab.show()
}

const blob_at_600 = save_of([Placed { x: 600.0, height: 5.0, radius: 6.0 }], drained: 480)

test "a tab that was frozen while its mud dried doesn't save over a newer castle" {
  tab = open_empty_ledge()
  hold(tab, 400.0, 440.0, 0s)
  wait(500ms)
  miss_a_save(tab, blob_at_600)
  wait(3s)
  tab.reload()
  expect ledge_of(tab) == (1, 480, false, true)
}

test "whatever a tab does after it has missed a save, it does to the newer castle" {
  set_time_limit(5m)
  tab = open_empty_ledge()
  hold(tab, 400.0, 440.0, 0s)
  wait(each(500ms, 12s))
  miss_a_save(tab, blob_at_600)
  each(
    hold(tab, 250.0, 440.0, 0s),
    tab.click("Tap the ledge"),
    tab.click("Call the swallows"),
    {
      tab.click("Clear")
      tab.click("Undo")
    },
    wait(2500ms),
  )

  for _ in 0..2 {
    wait(200ms)
    expect is_muddy(tab, 600.0, 485.0) and not is_muddy(tab, 400.0, 485.0)
    tab.reload()
  }
}

test "a castle that couldn't be saved is saved once there's room" {
  set_time_limit(2m)
  tab = open_empty_ledge()
  tab.set_storage_full(true)
  hold(tab, 400.0, 440.0, 0s)
  wait(12s)
  expect tab.is_visible("Your changes couldn't be saved on this device.") and blob_count(tab) == 1
  tab.set_storage_full(false)
  tab.reload()
  expect ledge_of(tab) == (1, 660, true, false)
}

test "mud that has set since the page was opened is still set after a reload" {
  tab = open_empty_ledge()
  hold(tab, 400.0, 440.0, 0s)
  tab.reload()
  wait(3s)
  expect figure(tab, "Set") == 1
  tab.reload()
  wait(200ms)
  expect figure(tab, "Set") == 1
}

type Mishap = no_room_for_mud | no_room_to_clear | reloaded_wet | left_wet_by_another_window

test "whatever has happened, a castle that has dried is just the same after a reload" {
  set_time_limit(5m)
  tab = open_ledge(blob_at_600)
  match Mishap.all[each(0..4)] {
    :no_room_for_mud => {
      tab.set_storage_full(true)
      hold(tab, 400.0, 440.0, 0s)
    }
    :no_room_to_clear => {
      tab.set_storage_full(true)
      tab.click("Clear")
    }
    :reloaded_wet => {
      hold(tab, 400.0, 440.0, 0s)
      tab.reload()
    }
    :left_wet_by_another_window => {
      other = open_beside()
      hold(other, 400.0, 440.0, 0s)
      other.close()
    }
  }

  wait(12s)
  expect figure(tab, "In the mud") == 0
  tab.set_storage_full(false)
  figures = all_figures(tab)
  tab.reload()
  wait(200ms)
  expect all_figures(tab) == figures
}

test "dry mud that's carved in a stroke that's still held is saved, though no water has changed" {
  set_time_limit(2m)
  first = open_with("Carve", column(460.0))
  second = open_beside()
  point(first, 360.0, 385.0)
  first.pointer_down()
  point(first, 560.0, 385.0)
  wait(2100ms)
  expect blob_count(second) == 9
  point(first, 360.0, 410.0)
  left = blob_count(first)
  first.reload()
  expect left < 9 and blob_count(first) == left
}

test "a dry piece that has fallen doesn't fall again after a reload" {
  tab = open_with("Carve", column(460.0))
  click_at(tab, 460.0, 45.0)
  wait(1s)
  landed = castle_figures(tab)
  tab.reload()
  expect castle_figures(tab) == landed and landed[0] != "3.0 cm"
}

test "a window that only watches leaves the other's strokes to be taken back, and sees that too" {
  set_time_limit(4m)
  first = open_with(each("Carve", "Moisten"), column(460.0))
  second = open_beside()
  hold(first, 460.0, 445.0, 100ms)
  wait(12s)
  expect all_figures(second) == all_figures(first)
  expect second.is_disabled("Take back")
  first.click("Take back")
  wait(200ms)
  expect castle_figures(second) == ["10.0 cm", "0", "10", "1,990"]
    and figure(second, "Units poured") == 0
}

test "of two windows that are in strokes at once, the last to be let go wins" {
  set_time_limit(4m)
  first = open_with("Carve", column(460.0))
  second = open_beside()
  point(first, 460.0, 385.0)
  first.pointer_down()
  click_at(second, 600.0, 50.0)
  wait(500ms)

  // The second window took the castle that the first saved as it was pressed.
  expect (blob_count(first), blob_count(second)) == (9, 10)
  first.pointer_up()
  wait(200ms)
  expect (blob_count(first), blob_count(second)) == (9, 9)
  expect first.is_enabled("Take back") and second.is_disabled("Take back")
}

// Just which spire grows depends on the tick at which Space is pressed.
fn build_spire(tab: BrowserTab, after: Duration, held_for: Duration) {
  tab.focus(css("canvas"))
  wait(after)
  tab.key_down("space")
  wait(held_for)
  tab.key_up("space")
}

test "a carved spire that's only just holding together is the same after a reload" {
  set_time_limit(5m)
  tab = open_empty_ledge()
  tab.press("3")
  build_spire(tab, 800ms, 8s)
  wait(40s)
  tab.press("c")
  click_at(tab, 372.0, 35.0)
  wait(10s)
  (figures, places) = (castle_figures(tab), saved_places(tab))
  expect figures[0] == "12.2 cm"
  tab.reload()
  tab.set_frame_rate(10)
  wait(15s)
  expect castle_figures(tab) == figures

  // A tap has the castle saved again, and moves no firm mud.
  tab.press("t")
  expect saved_places(tab) == places
}

test "a window that's opened on a spire that has stopped drying leaves it and its strokes alone" {
  set_time_limit(5m)
  first = open_empty_ledge()
  build_spire(first, 6200ms, 20s)
  wait(45s)
  figures = all_figures(first)
  expect figure(first, "In the mud") == 53 and first.is_enabled("Take back")
  second = open_beside()
  wait(10s)
  expect all_figures(first) == figures and all_figures(second) == figures
  expect first.is_enabled("Take back")
}
