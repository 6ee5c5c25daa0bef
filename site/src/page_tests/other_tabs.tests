// Two tabs or windows that share one castle.
import random
import test_tabs { BrowserTab, open_tab, wait }
import ./helpers {
  all_figures, blob_at_600, blob_count, build_spire, castle_figures, click_at, figure, hold,
  is_muddy, ledge_of, open_beside, open_empty_ledge, open_with, point,
}
import ../mud/helpers as mud { column }

with test_tabs

test "two tabs share one castle, and the idle one doesn't undo the other's work" {
  set_time_limit(4m)
  first = open_empty_ledge()
  hold(first, 400.0, 440.0, 500ms)
  wait(2s)
  second = open_tab("/")
  second.set_frame_rate(10)
  hold(second, 600.0, 440.0, 0s)
  wait(6s)
  expect (blob_count(first), blob_count(second)) == (5, 5)

  hold(first, 200.0, 440.0, 0s)
  wait(6s)
  expect (blob_count(first), blob_count(second)) == (6, 6)
}

test "swallows at work in one window don't wipe out what's dribbled in another" {
  set_time_limit(4m)
  first = open_empty_ledge()
  second = open_tab("/")
  second.set_frame_rate(10)
  first.click("Call the swallows")
  wait(each(3s, 4s))
  hold(second, 600.0, 440.0, 0s)
  wait(6s)
  expect is_muddy(first, 600.0, 485.0) and is_muddy(second, 600.0, 485.0)
}

test "mud that was dribbled a moment ago isn't lost by dribbling in another window" {
  set_time_limit(4m)
  (first, second) = (open_empty_ledge(), open_beside())
  hold(first, 400.0, 440.0, 500ms)
  wait(400ms)
  hold(second, 600.0, 440.0, 0s)
  wait(3s)
  expect (blob_count(first), blob_count(second)) == (5, 5)
}

test "a window in which mud is only drying doesn't shoo another's swallows" {
  set_time_limit(4m)
  (first, second) = (open_empty_ledge(), open_beside())
  hold(first, 400.0, 440.0, 500ms)
  wait(2500ms)
  second.click("Call the swallows")
  wait(3s)
  expect second.is_visible("Shoo the swallows") and blob_count(second) == 6
}

type Deed = dribble | tap | call_swallows | clear | reload

const deeds: List<Deed> = [:dribble, :dribble, :dribble, :tap, :call_swallows, :clear, :reload]

// Each game is slow, so these are drawn from a few seeds, and aren't the test's parameters.
test "whatever is done in two windows, both show all that has been built" {
  set_time_limit(10m)
  var rng = random.new(each(1, 2, 3))
  tabs = [open_empty_ledge(), open_beside()]
  places = List.filled_by(10, i => 250.0 + 55.0 * F64(i))
  var is_built = List.filled(places.size, false)
  for turn, x in places {
    tab = tabs[rng.below(2)]
    var has_called = false
    match deeds[rng.below(deeds.size)] {
      :dribble => {
        hold(tab, x, 440.0, 0s)
        is_built[turn] = true
      }
      :tap => tab.click("Tap the ledge")
      :call_swallows => if tab.is_visible("Call the swallows") {
        tab.click("Call the swallows")
        has_called = true
      }
      :clear => if tab.is_enabled("Clear") {
        tab.click("Clear")
        is_built.fill(false)
      }
      :reload => tab.reload()
    }

    wait(100ms * (6 + rng.below(15)))
    if has_called { expect tab.is_visible("Shoo the swallows") }
    for seen in tabs {
      expect places.map(it => is_muddy(seen, it, 485.0)) == is_built
    }
  }
}

// A browser freezes a tab that's out of sight, and doesn't tell it what others have saved.
fn miss_a_save(tab: BrowserTab, saved: Str) {
  tab.hide()
  tab.store(:local, "castle", saved, is_heard: false)
  wait(100ms)
  tab.show()
}

test "a tab that was frozen while its mud dried doesn't save over a newer castle" {
  tab = open_empty_ledge()
  hold(tab, 400.0, 440.0, 0s)
  wait(500ms)
  miss_a_save(tab, blob_at_600)
  wait(3s)
  tab.reload()
  expect ledge_of(tab) == (1, 480, false, true)
}

test "whatever a tab does after it has missed a save, it does to the newer castle" {
  set_time_limit(5m)
  tab = open_empty_ledge()
  hold(tab, 400.0, 440.0, 0s)
  wait(each(500ms, 12s))
  miss_a_save(tab, blob_at_600)
  each(
    hold(tab, 250.0, 440.0, 0s),
    tab.click("Tap the ledge"),
    tab.click("Call the swallows"),
    {
      tab.click("Clear")
      tab.click("Undo")
    },
    wait(2500ms),
  )

  for _ in 0..2 {
    wait(200ms)
    expect is_muddy(tab, 600.0, 485.0) and not is_muddy(tab, 400.0, 485.0)
    tab.reload()
  }
}

test "a window that only watches leaves the other's strokes to be taken back, and sees that too" {
  set_time_limit(4m)
  first = open_with(each("Carve", "Moisten"), column(460.0))
  second = open_beside()
  hold(first, 460.0, 445.0, 100ms)
  wait(12s)
  expect all_figures(second) == all_figures(first)
  expect second.is_disabled("Take back")
  first.click("Take back")
  wait(200ms)
  expect castle_figures(second) == ["10.0 cm", "0", "10", "1,990"]
    and figure(second, "Units poured") == 0
}

test "of two windows that are in strokes at once, the last to be let go wins" {
  set_time_limit(4m)
  first = open_with("Carve", column(460.0))
  second = open_beside()
  point(first, 460.0, 385.0)
  first.pointer_down()
  click_at(second, 600.0, 50.0)
  wait(500ms)

  // The second window took the castle that the first saved as it was pressed.
  expect (blob_count(first), blob_count(second)) == (9, 10)
  first.pointer_up()
  wait(200ms)
  expect (blob_count(first), blob_count(second)) == (9, 9)
  expect first.is_enabled("Take back") and second.is_disabled("Take back")
}

test "a window that's opened on a spire that has stopped drying leaves it and its strokes alone" {
  set_time_limit(5m)
  first = open_empty_ledge()
  build_spire(first, 6200ms, 20s)
  wait(45s)
  figures = all_figures(first)
  expect figure(first, "In the mud") == 53 and first.is_enabled("Take back")
  second = open_beside()
  wait(10s)
  expect all_figures(first) == figures and all_figures(second) == figures
  expect first.is_enabled("Take back")
}
