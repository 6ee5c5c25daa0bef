// The keyboard's shortcuts, and the help that lists them.
import widgets/dialog
import widgets/shortcuts { Command }
import ./choices
import ./mud/hand { Pace }
import ./mud/strokes { Tool, most_taken_back }
import ./mud/water { Runniness, dose, saturated, sets_at, softens_at }
import ./play

type Shortcut =
  | choose(Tool)
  | flip
  | take_back
  | tap
  | tint
  | swallows
  | stiffer
  | runnier
  | slower
  | faster
  | help

const commands: List<Command<Shortcut>> = [
  Command { id: :choose(:dribble), label: "Dribble", keys: "d" },
  Command { id: :choose(:carve), label: "Carve", keys: "c" },
  Command { id: :choose(:moisten), label: "Moisten", keys: "m" },
  Command { id: :flip, label: "Flip", keys: "f" },
  Command { id: :take_back, label: "Take back", keys: "z" },
  Command { id: :tap, label: "Tap the ledge", keys: "t" },
  Command { id: :tint, label: "Tint the wet", keys: "w" },
  Command { id: :stiffer, label: "Stiffer mud", keys: "1" },
  Command { id: :runnier, label: "Runnier mud", keys: "2" },
  Command { id: :slower, label: "Slower pace", keys: "3" },
  Command { id: :faster, label: "Faster pace", keys: "4" },
  Command { id: :swallows, label: "Call or shoo the swallows", keys: "s" },
  Command { id: :help, label: "How it works", keys: "?" },
]

pub const runniness_step = 20

var listener = shortcuts.Listener()
var is_help_open = false

pub fn open_help() { @is_help_open = true }

// A key that would push a slider past its end does nothing.
pub fn press(event: KeyEvent) {
  shortcut = @listener.press(event, commands) else return
  match shortcut {
    :choose(tool) => choices.set_tool(tool)
    :flip => if not event.repeat { play.perform(:flip) }
    :take_back => if not event.repeat { play.perform(:take_back) }
    :tap => play.perform(play.tap_in_middle)
    :tint => if not event.repeat { choices.toggle_tint() }
    :swallows => if not event.repeat { play.perform(:toggle_swallows) }
    :stiffer => choices.set_runniness(Runniness.of(choices.runniness - runniness_step) else return)
    :runnier => choices.set_runniness(Runniness.of(choices.runniness + runniness_step) else return)
    :slower => choices.set_pace(Pace.of(choices.pace - 1) else return)
    :faster => choices.set_pace(Pace.of(choices.pace + 1) else return)
    :help => open_help()
  }
}

pub view Help() {
  if not @is_help_open { return }
  <dialog.Dialog class="help" aria-label="How it works" on.close={@is_help_open = false}>
    <header>
      <h2>"How it works"</h2>
      <button on.click={@is_help_open = false}>"Close"</button>
    </header>
    <p>
      "Each blob holds up to {saturated.with_commas()} units of water. It sets when it's down to "
      "{sets_at}, and softens again if it's soaked to {softens_at}. Dry mud drinks "
      "quickly, stone drains what touches it, and the air dries the outside."
    </p>
    <h3>"Tools"</h3>
    <ul>
      <li><b>"Dribble"</b>" drips mud from your fingers for as long as you hold it."</li>
      <li>
        <b>"Carve"</b>" removes the blobs in its ring, and gives them back to build with. "
        "Mud that's still joined to the stone stands, and mud that's cut off falls."
      </li>
      <li>
        <b>"Moisten"</b>" gives each blob in its ring {dose} units of water, ten times a second. "
        "Hold it to soften set mud."
      </li>
      <li>
        <b>"Flip"</b>" mirrors the castle left to right, so that the sun lights its other side. "
        "Mud that's joined to the wall and not to the ledge, such as the nest, stays where it is. "
        "A flip counts as a stroke."
      </li>
      <li>
        <b>"Take back"</b>" puts the castle back as it was before your last stroke, "
        "for up to {most_taken_back} strokes."
      </li>
    </ul>
    <h3>"Things to try"</h3>
    <ul>
      <li>"Take turns between three spires, so that each has time to drink."</li>
      <li>"Build at the fastest pace, and turn on the tint to see the soft core."</li>
      <li>"Pour slurry down the foot of a thin tower until it topples."</li>
      <li>"Stick stiff mud to the wall, and build outward as the swallows do."</li>
      <li>"Carve a doorway through a broad spire, and leave an arch."</li>
    </ul>
    <h3>"Keys"</h3>
    <p>"While the picture has the focus, the arrow keys move your tool and Space uses it."</p>
    <shortcuts.Sheet commands={commands}/>
  </dialog.Dialog>
}
