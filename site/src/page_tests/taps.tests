// The wall is at 110, so 400 mm from it is at 510.
import test_tabs { BrowserTab, wait }
import ./helpers { click_at, figure, hold, open_empty_ledge, saved_places }

with test_tabs

fn hold_t(tab: BrowserTab, time: Duration) {
  for _ in 0..time.ms() / 33 {
    wait(33ms)
    tab.key_repeat("t")
  }
}

test "a wet heap slumps where it stands while T is held" {
  set_time_limit(4m)
  tab = open_empty_ledge()
  tab.type("Pace", "20")
  hold(tab, 600.0, 300.0, 8s)
  tab.set_frame_rate(30)
  tab.key_down("t")
  before = saved_places(tab)
  hold_t(tab, 4s)
  tab.key_up("t")
  expect figure(tab, "Soft") > 0 and saved_places(tab)[..100] != before[..100]

  tab.set_frame_rate(10)
  wait(10s)
  after = saved_places(tab)
  expect after.size == before.size and after.all(at => 410.0 <= at.x <= 790.0)
}

test "a blob lands under the hand while T is held, or the ledge is tapped in any way" {
  set_time_limit(4m)
  tab = open_empty_ledge()
  tab.set_frame_rate(30)
  click_at(tab, 510.0, 400.0)
  match each(30, 15, 10, 5) {
    30 => {
      tab.key_down("t")
      hold_t(tab, 2s)
    }
    taps_a_second => for _ in 0..2 * taps_a_second {
      if taps_a_second == 15 {
        tab.press("t")
      } else if taps_a_second == 10 {
        click_at(tab, 250.0, -30.0)
      } else {
        tab.click("Tap the ledge")
      }

      wait(1s / taps_a_second)
    }
  }

  [landed] = saved_places(tab) else panic("there should be one blob")
  expect landed.y > 480.0 and landed.x.is_near(510.0, 10.0)
}
