// The wall is at 110, so a column that's 100 mm from it is at 210, and at 710 after a flip.
import test_tabs { BrowserTab, becomes_true, css, wait }
import ./helpers {
  all_figures, castle_figures, click_at, color, figure, is_muddy, open_beside, open_empty_ledge,
  open_with, point, saved_places,
}
import ../mud/helpers as mud { Placed, column, places_of, shelf, slab }
import ../vector { Vector }

with test_tabs

// Where the picture shows mud on the ledge, of the places that these tests use.
fn feet_of(tab: BrowserTab) -> List<F64> {
  wait(200ms)
  [210.0, 310.0, 360.0, 560.0, 610.0, 710.0].filter(x => is_muddy(tab, x, 485.0))
}

test "the button or F mirrors two columns with any tool chosen, and a second flip mirrors them back" {
  (tool, is_by_key) = each(("Dribble", false), ("Carve", true), ("Moisten", false))
  tab = open_with(tool, column(210.0) + column(560.0)[..4])
  for (tall, short) in [(710.0, 360.0), (210.0, 560.0)] {
    if is_by_key { tab.press("f") } else { tab.click("Flip") }
    wait(1s)
    expect feet_of(tab) == [tall, short].sorted()
    expect is_muddy(tab, tall, 395.0) and not is_muddy(tab, short, 395.0)
    expect castle_figures(tab) == ["10.0 cm", "0", "14", "1,986"]
  }
}

test "an arm is carved where it is now, and not where it was" {
  arm = List.filled_by(3, i => Placed { x: 470.0 + 10.0 * F64(i), height: 95.0 })
  tab = open_with("Carve", column(460.0) + arm)
  tab.click("Flip")
  wait(1s)
  expect [430.0, 440.0, 450.0, 460.0].all(x => is_muddy(tab, x, 395.0))
  click_at(tab, 490.0, 95.0)
  expect figure(tab, "Blobs left") == 1987
  click_at(tab, 430.0, 95.0)
  expect figure(tab, "Blobs left") == 1989
}

test "a soft blob is flipped with its water, and then sets" {
  tab = open_with("Tint the wet", [Placed { x: 310.0, height: 5.0, units: 1000 }])
  (figures, units) = (all_figures(tab), figure(tab, "In the mud"))
  tab.click("Flip")
  point(tab, 610.0, 485.0)
  expect tab.texts(css("output")) == ["This blob: {units} units, soft"]
  expect all_figures(tab) == figures
  expect becomes_true(5s, () => figure(tab, "Set") == 1)
}

test "a falling blob lands on the other side, and the hand stays where it is" {
  tab = open_empty_ledge()
  click_at(tab, 310.0, 400.0)
  wait(300ms)
  tab.press("f")

  // The fall takes a little over 1.1 seconds.
  wait(700ms)
  expect figure(tab, "In the mud") == 660
  wait(200ms)
  expect feet_of(tab) == [610.0]
  tab.pointer_down()
  tab.pointer_up()
  wait(1500ms)
  expect feet_of(tab) == [310.0, 610.0]
}

test "a flip is taken back in its turn" {
  tab = open_with("Carve", column(210.0))
  tab.click("Flip")
  click_at(tab, 710.0, 95.0)
  expect figure(tab, "Set") == 8
  tab.click("Take back")
  expect figure(tab, "Set") == 10 and feet_of(tab) == [710.0]
  tab.click("Take back")
  expect figure(tab, "Set") == 10 and feet_of(tab) == [210.0] and tab.is_disabled("Take back")
}

test "a flip is saved at once, for another window and for a reload" {
  first = open_with("Dribble", column(210.0))
  second = open_beside()
  first.click("Flip")

  // Leaving the page is a time to save too, so one run looks in the other window first.
  if each(false, true) { expect feet_of(second) == [710.0] }
  first.reload()
  expect feet_of(first) == [710.0] and feet_of(second) == [710.0]
  expect first.is_disabled("Take back") and second.is_disabled("Take back")
}

test "there's no flip without mud" {
  tab = open_empty_ledge()
  tab.press("f")
  expect tab.is_disabled("Flip") and tab.is_disabled("Take back")
  expect not tab.has_text(css("body"), "into the wall")
}

test "there's no flip during a stroke or after it, and a held F flips once" {
  tab = open_with("Moisten", column(210.0))
  point(tab, 600.0, 200.0)
  tab.pointer_down()
  tab.press("f")
  expect tab.is_disabled("Flip") and feet_of(tab) == [210.0]
  tab.pointer_up()
  expect tab.is_enabled("Flip") and feet_of(tab) == [210.0]

  tab.key_down("f")
  for _ in 0..5 {
    wait(400ms)
    tab.key_repeat("f")
  }

  tab.key_up("f")
  expect feet_of(tab) == [710.0]
  tab.click("Take back")
  expect feet_of(tab) == [210.0] and tab.is_disabled("Take back")
}

test "the sun lights a flipped column from the right, as before" {
  tab = open_with("Dribble", column(210.0))
  tab.click("Flip")
  wait(200ms)
  expect color(tab, 715.0, 445.0).r > color(tab, 705.0, 445.0).r + 20
}

fn are_near(places: [Vector], others: [Vector]) -> Bool {
  places.size == others.size
    and List.filled_by(places.size, i => places[i] - others[i]).all(gap => gap.length() < 1e-9)
}

// A chick's head is dark, and the sky behind it is bright.
fn has_chicks(tab: BrowserTab) -> Bool { color(tab, 140.0, 86.0).b < 120 }

test "on a first visit the nest stays on the wall with its chicks, and two flips change nothing" {
  set_time_limit(4m)
  tab = open_beside()
  expect not has_chicks(tab)
  wait(45s)
  before = saved_places(tab)
  expect before.size == 326 and tab.is_visible("The nest is finished")

  tab.press("f")
  wait(5s)
  mirrored = before[..299].map(at => Vector { ..at, x: 920.0 - at.x })
  expect are_near(saved_places(tab), mirrored + before[299..]) and has_chicks(tab)

  tab.press("f")
  wait(3s)
  expect are_near(saved_places(tab), before) and has_chicks(tab)
}

test "a flip leaves a shelf on the wall, and puts a column just clear of it" {
  tab = open_with("Carve", shelf() + column(770.0))
  tab.click("Flip")
  wait(1s)
  expect saved_places(tab) == places_of(shelf() + column(150.0))
  expect is_muddy(tab, 125.0, 395.0) and is_muddy(tab, 150.0, 445.0)
  expect not is_muddy(tab, 770.0, 445.0) and not tab.has_text(css("body"), "stays on the wall")
}

test "a flip that would put a column against a shelf says why, and works once either is carved" {
  tab = open_with("Carve", shelf() + column(775.0))
  tab.click("Flip")
  wait(1s)
  expect tab.has_text(css("body"), "stays on the wall") and tab.is_disabled("Take back")
  expect is_muddy(tab, 775.0, 445.0) and saved_places(tab) == places_of(shelf() + column(775.0))
  click_at(tab, each(140.0, 775.0), 95.0)
  tab.click("Flip")
  wait(200ms)
  expect is_muddy(tab, 145.0, 445.0) and not is_muddy(tab, 775.0, 445.0)
}

test "a flip in which all the mud stays is still a stroke" {
  tab = open_with("Carve", shelf())
  tab.click("Flip")
  wait(1s)
  expect saved_places(tab) == places_of(shelf()) and is_muddy(tab, 125.0, 395.0)
  tab.click("Take back")
  expect tab.is_disabled("Take back") and is_muddy(tab, 125.0, 395.0)
}

test "a flip that has no room says why, and works once the overhang is carved" {
  arm = List.filled_by(3, i => Placed { x: 818.0 + 10.0 * F64(i), height: 95.0 })
  tab = open_with("Carve", column(210.0) + column(808.0) + arm)
  tab.click("Flip")
  expect tab.has_text(css("body"), "into the wall")
  expect feet_of(tab) == [210.0] and tab.is_disabled("Take back")
  click_at(tab, 838.0, 95.0)
  tab.click("Flip")
  expect feet_of(tab) == [710.0]
}

test "a flip that has both obstacles names the overhang first, and then the mud on the wall" {
  arm = List.filled_by(7, i => Placed { x: 785.0 + 10.0 * F64(i), height: 95.0 })
  tab = open_with("Carve", shelf() + column(775.0) + arm)
  tab.click("Flip")
  expect tab.has_text(css("body"), "past the ledge's end")
  expect not tab.has_text(css("body"), "stays on the wall")
  click_at(tab, 850.0, 95.0)
  expect figure(tab, "Set") == 19
  tab.click("Flip")
  wait(200ms)
  expect tab.has_text(css("body"), "stays on the wall") and is_muddy(tab, 775.0, 445.0)
  expect saved_places(tab) == places_of(shelf() + column(775.0) + arm[..6])
}

test "Flip works with no blobs left" {
  set_time_limit(2m)
  tab = open_with("Dribble", slab(2000, 150.0, 50))
  tab.click("Flip")
  expect feet_of(tab) == [310.0, 360.0, 560.0, 610.0, 710.0]
  expect castle_figures(tab) == ["40.0 cm", "0", "2,000", "0"]
}
