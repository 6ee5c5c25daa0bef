// Saves that the page didn't write, and what it makes of them.
import test_tabs { wait }
import ./helpers { blob_count, hold, open_ledge, saved_places }
import ../mud/helpers as mud { Placed, save_of }

with test_tabs

test "a save whose water doesn't add up gives way to the first castle" {
  expect blob_count(open_ledge(`{"blobs":[],"water":{"poured":5}}`)) == 299
}

test "a save that can't be read is kept as it was, once the first castle is saved in its place" {
  unreadable = `{"blobs":[],"water":{"poured":5}}`
  tab = open_ledge(unreadable)
  expect blob_count(tab) == 299
  tab.press("t")
  tab.reload()
  expect tab.stored(:local, "castle.unread") == unreadable and saved_places(tab).size == 299
}

test "a save with one id twice, or a blob far inside the wall, gives way to the first castle" {
  (id, x, count) = each((1, 410.0, 2), (0, 410.0, 299), (1, 40.0, 299))
  saved = save_of([Placed { x: 400.0, height: 5.0 }, Placed { x, height: 5.0, id }])
  expect blob_count(open_ledge(saved)) == count
}

test "a save that has no room to count more water doesn't stop the page" {
  tab = open_ledge(save_of([], drained: Int.max_value() - 800))
  before = blob_count(tab)
  hold(tab, 300.0, 400.0, 500ms)
  wait(200ms)
  expect blob_count(tab) >= before + 4
}

test "a save with a hundred blobs on one spot gives way to the first castle" {
  tab = open_ledge(save_of(List.filled(100, Placed { x: 400.0, height: 5.0 })))
  expect blob_count(tab) == 299
}

test "a save's mud can be cleared, even if it says that no water was poured" {
  tab = open_ledge(save_of([Placed { x: 600.0, height: 5.0, radius: 6.0 }]))
  expect blob_count(tab) == 1
  tab.click("Clear")
  expect blob_count(tab) == 0
}
