// Helpers, and no tests: what a player does and sees. Places are in the scene's units.
import test_tabs { BrowserTab, TestColor, css, open_blank_tab, open_tab, wait }
import ../mud/helpers as mud { Placed, pile_in, save_of }
import ../mud/stone { ledge_top, scene_width }
import ../vector { Vector }

// Fewer frames make the tests quicker, and the mud still gets every tick.
pub fn open_ledge(saved: Str) -> BrowserTab {
  tab = open_blank_tab()
  tab.store(:local, "castle", saved)
  tab.visit("/")
  tab.set_frame_rate(10)
  wait(200ms)
  tab
}

// A save may leave out whatever is empty or zero.
pub fn open_empty_ledge() -> BrowserTab { open_ledge(`{"blobs":[],"water":{}}`) }

pub fn open_with(tool: Str, blobs: [Placed]) -> BrowserTab {
  tab = open_ledge(save_of(blobs))
  tab.click(tool)
  tab
}

// Another window, in the same browser.
pub fn open_beside() -> BrowserTab {
  tab = open_tab("/")
  tab.set_frame_rate(10)
  wait(200ms)
  tab
}

pub fn pixels(tab: BrowserTab, units: F64) -> F64 {
  units * tab.bounding_box(css("canvas")).width / scene_width
}

pub fn point(tab: BrowserTab, x: F64, y: F64) {
  tab.point_at(css("canvas"), pixels(tab, x), pixels(tab, y))
}

pub fn hold(tab: BrowserTab, x: F64, y: F64, time: Duration) {
  point(tab, x, y)
  tab.pointer_down()
  wait(time)
  tab.pointer_up()
}

pub fn color(tab: BrowserTab, x: F64, y: F64) -> TestColor {
  tab.color_at(css("canvas"), pixels(tab, x), pixels(tab, y))
}

// The stone is gray, and the sea and the upper sky are blue.
pub fn is_muddy(tab: BrowserTab, x: F64, y: F64) -> Bool {
  seen = color(tab, x, y)
  seen.r > seen.b + 22
}

// Tallest, Soft, Set and Blobs left.
pub fn castle_figures(tab: BrowserTab) -> List<Text> { tab.texts(css(".castle dd")) }

// In the mud, Drained, Evaporated and Units poured.
pub fn water_figures(tab: BrowserTab) -> List<Text> { tab.texts(css(".ledger dd")) }

pub fn all_figures(tab: BrowserTab) -> List<Text> { tab.texts(css("aside dd")) }

// The whole number that the page shows beside this label.
pub fn figure(tab: BrowserTab, label: Str) -> Int {
  row = tab.texts(css("aside dt")).find(label) else panic("no figure is labeled {label}")
  all_figures(tab)[row].replace(",", "").to_int() else panic("{label} isn't a number")
}

pub fn blob_count(tab: BrowserTab) -> Int { figure(tab, "Soft") + figure(tab, "Set") }

// Presses and lets go at once, at a height above the ledge.
pub fn click_at(tab: BrowserTab, x: F64, height: F64) { hold(tab, x, ledge_top - height, 0s) }

// Where each blob is in the castle that was last saved.
pub fn saved_places(tab: BrowserTab) -> List<Vector> {
  pile_in(tab.stored(:local, "castle") else panic("nothing has been saved")).bodies.map(it => it.at)
}

// The blobs, the water poured, and whether there's mud at 400 and at 600.
pub fn ledge_of(tab: BrowserTab) -> (Int, Int, Bool, Bool) {
  wait(200ms)
  (
    blob_count(tab),
    figure(tab, "Units poured"),
    is_muddy(tab, 400.0, 485.0),
    is_muddy(tab, 600.0, 485.0),
  )
}

// Just which spire grows depends on the tick at which Space is pressed.
pub fn build_spire(tab: BrowserTab, after: Duration, held_for: Duration) {
  tab.focus(css("canvas"))
  wait(after)
  tab.key_down("space")
  wait(held_for)
  tab.key_up("space")
}

// A save of one dry blob.
pub const blob_at_600 = save_of([Placed { x: 600.0, height: 5.0, radius: 6.0 }], drained: 480)

pub fn is_dripping(tab: BrowserTab) -> Bool {
  wait(200ms)
  before = blob_count(tab)
  wait(500ms)
  blob_count(tab) > before
}
