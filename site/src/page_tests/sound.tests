import test_tabs { BrowserTab, css, wait }
import ./helpers { hold, open_empty_ledge, pixels }
import ../speaker { Chirp, Speaker }

// As in a browser, nothing that's played is heard until the speaker has been woken.
shared type Ear { can_wake: Bool = true, is_awake: Bool = false, heard: List<Chirp> = [] }

Ear is Speaker {
  fn wake(edit self) {
    if @can_wake { @is_awake = true }
  }

  fn play(edit self, chirp: Chirp) {
    if @is_awake { @heard.push(chirp) }
  }
}

with test_tabs, Speaker = Ear {}

// A knock is a loud, low thud with a quiet click on top. No plop is that loud or that low.
fn is_one_knock(heard: [Chirp]) -> Bool {
  [thud, click] = heard else return false
  thud.loudness > 0.2
    and 40.0 < thud.to_hertz < thud.from_hertz < 250.0
    and 0.0 < click.loudness < thud.loudness
    and heard.all(chirp => 0.02 < chirp.seconds < 0.5)
}

test "a tap knocks once, even if it's the first thing that the player does" {
  tab = open_empty_ledge()
  each(tab.click("Tap the ledge"), tab.press("t"), hold(tab, 250.0, 520.0, 0s))
  wait(1s)
  expect is_one_knock(Speaker.heard)
}

test "a blob plops as it lands, and louder after a longer fall" {
  tab = open_empty_ledge()
  hold(tab, 300.0, 450.0, 0s)
  wait(1s)
  hold(tab, 500.0, 300.0, 0s)
  wait(200ms)
  expect Speaker.heard.size == 1
  wait(1s)
  [short, long] = Speaker.heard else panic("there should be two plops")
  expect 0.0 < short.loudness < long.loudness <= 0.1
}

test "a larger blob plops lower" {
  tab = open_empty_ledge()
  for x in [300.0, 500.0] {
    hold(tab, x, 400.0, 0s)
    wait(1s)
  }

  // The first blob's radius is 5.05 mm, and the second's is 5.22 mm.
  [smaller, larger] = Speaker.heard else panic("there should be two plops")
  expect 250.0 < larger.from_hertz < smaller.from_hertz < 500.0
}

test "a muted page makes no sound, until it's unmuted" {
  tab = open_empty_ledge()
  tab.click("Tap the ledge")
  tab.click("Mute")
  tab.click("Tap the ledge")
  hold(tab, 400.0, 400.0, 1s)
  wait(1s)
  expect is_one_knock(Speaker.heard)

  tab.click("Mute")
  tab.click("Tap the ledge")
  expect is_one_knock(Speaker.heard[2..])
}

test "unmuting wakes the speaker for the mud that's already falling" {
  tab = open_empty_ledge()
  tab.click("Mute")
  hold(tab, 400.0, 100.0, 0s)
  expect not Speaker.is_awake
  tab.click("Mute")
  wait(2s)
  expect Speaker.heard.size == 1
}

// A browser doesn't allow a page's first sound when a finger comes down, but only once it lifts.
fn first_touch(tab: BrowserTab, x: F64, y: F64) {
  Speaker.can_wake = false
  tab.finger_down(css("canvas"), pixels(tab, x), pixels(tab, y))
  Speaker.can_wake = true
  tab.finger_up()
}

test "the first blob that a finger drops plops" {
  tab = open_empty_ledge()
  first_touch(tab, 400.0, 300.0)
  wait(1s)
  expect Speaker.heard.size == 1
}

test "wherever the first touch is, the speaker is awake for whatever comes after it" {
  tab = open_empty_ledge()
  first_touch(tab, each(50.0, 400.0, 860.0), each(300.0, 520.0))
  expect Speaker.is_awake
}
