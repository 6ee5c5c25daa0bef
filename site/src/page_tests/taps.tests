// The ways to tap the ledge, and what taps do to the mud in the picture.
import test_tabs { BrowserTab, css, wait }
import ./helpers {
  blob_count, click_at, color, figure, hold, is_dripping, open_empty_ledge, open_with, pixels,
  point, saved_places,
}
import ../mud/helpers as mud { column }

with test_tabs

// A tap's rings are white, and the ledge's face is gray.
fn is_ringing(tab: BrowserTab, x: F64) -> Bool {
  wait(100ms)
  List.filled_by(30, dx => color(tab, x + F64(dx), 521.0).r).any(red => red > 190)
}

test "a press on the ledge taps it there, and drips nothing" {
  tab = open_empty_ledge()
  expect not is_ringing(tab, 250.0)
  hold(tab, 250.0, 520.0, 0s)
  expect is_ringing(tab, 250.0) and blob_count(tab) == 0
  wait(2s)
  expect not is_ringing(tab, 250.0)
}

test "a second finger taps the ledge where it touches, and the first one's stroke goes on" {
  set_time_limit(2m)
  tab = open_empty_ledge()
  tab.finger_down(css("canvas"), pixels(tab, 600.0), pixels(tab, 300.0))
  wait(500ms)
  tab.finger_down(css("canvas"), pixels(tab, 250.0), pixels(tab, 520.0), finger: 2)
  tab.finger_up(finger: 2)
  expect is_ringing(tab, 250.0) and not is_ringing(tab, 460.0)
  expect is_dripping(tab)
  tab.finger_up()
  expect saved_places(tab).all(at => at.x.is_near(600.0, 30.0))
  tab.click("Take back")
  expect blob_count(tab) == 0 and tab.is_disabled("Take back")
}

test "the button and the T key tap the middle of the ledge" {
  tab = open_empty_ledge()
  tab.click("Tap the ledge")
  expect is_ringing(tab, 460.0)
  wait(2s)
  expect not is_ringing(tab, 460.0)
  tab.press("t")
  expect is_ringing(tab, 460.0)
}

test "a press that starts on the ledge is only a tap, with any tool and wherever it's dragged" {
  tab = open_with(each("Carve", "Moisten"), column(460.0))
  point(tab, 460.0, 492.0)
  tab.pointer_down()
  point(tab, 460.0, 440.0)
  wait(300ms)
  expect blob_count(tab) == 10 and figure(tab, "Units poured") == 0
}

fn hold_t(tab: BrowserTab, time: Duration) {
  for _ in 0..time.ms() / 33 {
    wait(33ms)
    tab.key_repeat("t")
  }
}

test "a wet heap slumps where it stands while T is held" {
  set_time_limit(4m)
  tab = open_empty_ledge()
  tab.type("Pace", "20")
  hold(tab, 600.0, 300.0, 8s)
  tab.set_frame_rate(30)
  tab.key_down("t")
  before = saved_places(tab)
  hold_t(tab, 4s)
  tab.key_up("t")
  expect figure(tab, "Soft") > 0 and saved_places(tab)[..100] != before[..100]

  tab.set_frame_rate(10)
  wait(10s)
  after = saved_places(tab)
  expect after.size == before.size and after.all(at => 410.0 <= at.x <= 790.0)
}

test "a blob lands under the hand while T is held, or the ledge is tapped in any way" {
  set_time_limit(4m)
  tab = open_empty_ledge()
  tab.set_frame_rate(30)
  click_at(tab, 510.0, 400.0)
  match each(30, 15, 10, 5) {
    30 => {
      tab.key_down("t")
      hold_t(tab, 2s)
    }
    taps_a_second => for _ in 0..2 * taps_a_second {
      if taps_a_second == 15 {
        tab.press("t")
      } else if taps_a_second == 10 {
        click_at(tab, 250.0, -30.0)
      } else {
        tab.click("Tap the ledge")
      }

      wait(1s / taps_a_second)
    }
  }

  [landed] = saved_places(tab) else panic("there should be one blob")
  expect landed.y > 480.0 and landed.x.is_near(510.0, 10.0)
}
