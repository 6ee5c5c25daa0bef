// Clear, its Undo, and "Swap back".
import test_tabs { BrowserTab, css, wait }
import ./helpers {
  blob_count, figure, hold, is_muddy, ledge_of, open_beside, open_empty_ledge, open_with, point,
  water_figures,
}
import ../mud/helpers as mud { column }

with test_tabs

test "clearing empties the ledge for good, unless it's undone" {
  tab = open_empty_ledge()
  expect tab.is_disabled("Clear")
  hold(tab, 400.0, 440.0, 500ms)
  wait(600ms)
  tab.click("Clear")
  wait(200ms)
  expect water_figures(tab) == ["0", "0", "0", "0"] and not is_muddy(tab, 400.0, 485.0)

  tab.click("Undo")
  wait(200ms)
  expect figure(tab, "Units poured") == 2640 and is_muddy(tab, 400.0, 485.0)
  expect not tab.is_visible("Swap back")

  tab.click("Clear")
  tab.reload()
  wait(200ms)
  expect blob_count(tab) == 0
}

test "Undo is offered for ten seconds, and after that nothing brings the castle back" {
  set_time_limit(2m)
  tab = open_with("Clear", column(400.0))
  point(tab, 200.0, 200.0)
  tab.focus(css("canvas"))
  wait(9s)
  expect tab.is_visible("Undo")
  wait(2s)
  expect not tab.is_visible("Undo")
  tab.press("z")
  wait(200ms)
  expect blob_count(tab) == 0 and tab.is_disabled("Clear")
}

// Clears a castle of 4 blobs at 400, and dribbles one of 8 blobs at 600.
fn clear_and_rebuild(tab: BrowserTab) {
  hold(tab, 400.0, 440.0, 500ms)
  wait(600ms)
  tab.click("Clear")
  hold(tab, 600.0, 400.0, 1100ms)
  wait(600ms)
}

const first_built = (4, 2640, true, false)
const second_built = (8, 5280, false, true)

test "Undo takes off the mud that was dribbled after Clear, and the two can be swapped back" {
  tab = open_empty_ledge()
  clear_and_rebuild(tab)
  tab.click("Undo")
  expect ledge_of(tab) == first_built and tab.is_visible("That took 8 blobs off the ledge.")
  tab.click("Swap back")
  expect ledge_of(tab) == second_built and tab.is_visible("That took 4 blobs off the ledge.")
  tab.reload()
  expect ledge_of(tab) == second_built
}

test "the castle that Undo brought back stays, once the offer to swap has run out" {
  set_time_limit(2m)
  tab = open_empty_ledge()
  clear_and_rebuild(tab)
  tab.click("Undo")
  expect tab.is_visible("Swap back")
  point(tab, 200.0, 200.0)
  tab.focus(css("canvas"))
  wait(11s)
  expect not tab.is_visible("Swap back")
  tab.reload()
  expect ledge_of(tab) == first_built
}

test "Undo doesn't wipe out what another tab has built since Clear" {
  set_time_limit(4m)
  first = open_empty_ledge()
  hold(first, 400.0, 440.0, 500ms)
  wait(2s)
  first.click("Clear")
  second = open_beside()
  hold(second, 600.0, 400.0, 1100ms)
  wait(3s)
  first.click("Undo")
  expect ledge_of(first) == first_built and ledge_of(second) == first_built
  first.click("Swap back")
  expect ledge_of(first) == second_built and ledge_of(second) == second_built
}

test "clearing sends the swallows away, so the ledge stays empty" {
  tab = open_empty_ledge()
  tab.click("Call the swallows")
  wait(2s)
  tab.click("Clear")
  wait(3s)
  expect blob_count(tab) == 0 and tab.is_visible("Call the swallows")
}
