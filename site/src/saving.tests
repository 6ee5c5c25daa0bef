import test_tabs { css, open_blank_tab, open_tab, wait }
import ./player { blob_count, figure, hold, is_muddy, open_empty_ledge }

with test_tabs

test "the castle and its water are still there after a reload, even a sudden one" {
  tab = open_empty_ledge()
  hold(tab, 400.0, 440.0, 500ms)
  wait(600ms)
  tab.reload()
  wait(200ms)
  expect blob_count(tab) == 4 and figure(tab, "Units poured") == 2640
  expect is_muddy(tab, 400.0, 485.0)
}

test "clearing empties the ledge for good, unless it's undone" {
  tab = open_empty_ledge()
  expect tab.is_disabled("Clear")
  hold(tab, 400.0, 440.0, 500ms)
  wait(600ms)
  tab.click("Clear")
  wait(200ms)
  expect tab.texts(css(".ledger dd")) == ["0", "0", "0", "0"] and not is_muddy(tab, 400.0, 485.0)

  tab.click("Undo")
  wait(200ms)
  expect figure(tab, "Units poured") == 2640 and is_muddy(tab, 400.0, 485.0)

  tab.click("Clear")
  tab.reload()
  wait(200ms)
  expect blob_count(tab) == 0
}

test "two tabs share one castle, and the idle one doesn't undo the other's work" {
  first = open_empty_ledge()
  hold(first, 400.0, 440.0, 500ms)
  wait(2s)
  second = open_tab("/")
  second.set_frame_rate(10)
  hold(second, 600.0, 440.0, 0s)
  wait(6s)
  expect (blob_count(first), blob_count(second)) == (5, 5)

  hold(first, 200.0, 440.0, 0s)
  wait(6s)
  expect (blob_count(first), blob_count(second)) == (6, 6)
}

test "a damaged save doesn't stop the page" {
  tab = open_blank_tab()
  tab.store(:local, "castle", `{"blobs":[],"water":{"poured":5}}`)
  tab.visit("/")
  tab.set_frame_rate(10)
  wait(200ms)
  before = blob_count(tab)
  hold(tab, 780.0, 440.0, 0s)
  wait(200ms)
  expect blob_count(tab) == before + 1
}
