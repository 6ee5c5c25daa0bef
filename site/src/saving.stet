// Keeps the castle in the browser, where its tabs share it.
import storage
import ./choices
import ./mud/keepsake { Keepsake }
import ./play

const time_between_saves = 2s

// This was built on the page, and copied from its storage. It greets a first visit.
const first_castle_text: Str = embed "first_castle.json"

fn first_castle() -> Keepsake {
  keepsake.from_text(first_castle_text) else panic("the first castle can't be read")
}

live slot = storage.slot(
  "castle",
  first_castle(),
  from_text: keepsake.from_text,
  on.outside_change: follow_other_tab(),
)

// One of these changes whenever mud is poured or carved, comes loose or lands, and for as long as
// any is drying. They're much quicker to compare than two castles.
data Counts { poured: Int = 0, in_mud: Int = 0, blobs: Int = 0, firm_blobs: Int = 0 }

live counts_now = Counts {
  poured: play.pile.water.poured,
  in_mud: play.pile.water.in_mud(),
  blobs: play.pile.bodies.size,
  firm_blobs: play.pile.bodies.count(body => body.footing == :firm),
}

var counts_at_save = Counts {}

task keep_castle {
  load()
  if @slot.found is none and not choices.wants_calm { play.perform(:toggle_swallows) }
  loop {
    await sleep(time_between_saves)
    save_changes()
  }
}

// This doesn't wait, since the player's next move may be in another window.
task save_each_deed {
  restart on play.deeds_done

  if play.deeds_done > 0 { save() }
}

task save_on_leaving_or_returning {
  loop {
    await Window.wait_for(["pagehide", "pageshow", "visibilitychange"])
    save_changes()
  }
}

fn load() {
  play.start_from(@slot.value.pile())
  @counts_at_save = @counts_now
}

// The other tab's castle wins, unless the player is making a stroke in this one.
fn follow_other_tab() {
  if play.tool_in_use is not none { return }
  load()
  give_way()
}

// While this runs, saving is left to the other tab, so that this one can't undo its work.
action give_way() {
  restart if running

  await sleep(time_between_saves * 2 + 1s)
}

fn save_changes() {
  // A tab that the browser has frozen isn't told of the other tabs' saves.
  @slot.read_again()

  if not give_way.running and (@counts_now != @counts_at_save or @slot.has_failed) { save() }
}

pub fn save() {
  give_way.stop()
  @counts_at_save = @counts_now
  @slot.set(Keepsake.of(play.pile))
}
