// Calling the swallows, and their nest.
import test_tabs { wait }
import ./helpers {
  blob_count, castle_figures, color, figure, is_muddy, open_empty_ledge, open_with, saved_places,
}
import ../mud/helpers as mud { column, places_of }

with test_tabs

test "the swallows can be called and shooed, and their finished nest has chicks in it" {
  set_time_limit(2m)
  tab = open_empty_ledge()
  tab.click("Call the swallows")
  wait(3s)
  tab.click("Shoo the swallows")
  wait(3s)
  expect blob_count(tab) == 2 and figure(tab, "Units poured") == 960

  sky = color(tab, 142.0, 86.0)
  tab.click("Call the swallows")
  wait(35s)
  expect tab.is_disabled("The nest is finished") and is_muddy(tab, 150.0, 112.0)
  expect color(tab, 142.0, 86.0) != sky
  expect castle_figures(tab) == ["0.0 cm", "0", "27", "1,973"]
}

test "a held S calls the swallows once, and they finish their nest through a flip" {
  set_time_limit(4m)
  tab = open_with("Dribble", column(400.0))
  tab.key_down("s")
  for _ in 0..5 {
    wait(400ms)
    tab.key_repeat("s")
    expect tab.is_visible("Shoo the swallows")
  }

  tab.key_up("s")
  wait(8s)
  tab.press("f")
  expect tab.is_visible("Shoo the swallows")
  wait(30s)
  expect tab.is_visible("The nest is finished")
  expect saved_places(tab)[..10] == places_of(column(520.0)) and is_muddy(tab, 520.0, 445.0)
  expect (figure(tab, "Set"), figure(tab, "Units poured")) == (37, 12_960)
}
