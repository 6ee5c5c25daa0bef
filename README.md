# Dribbles of Wet Mud

A seaside ledge on which you dribble mud into knobby spires. Each blob stays wobbly until the pile
beneath it has drunk its water. It's a web page written in Stet, whose pages are experimental, and
it has only been tried in Chromium.

    stet run --watch    # serves it at http://127.0.0.1:8080, with Node 22.15 or later
    stet test           # needs Chromium too
    stet prove
    stet release        # writes the site to site/dist

## Playing

- **Press and hold** above the ledge, or against the wall, to dribble. With a keyboard, tab to the
  picture, move with the arrow keys and hold Space.
- **Runniness** is how much water each blob starts with. Stiff mud makes thin towers, creamy mud
  tapers, and slurry soaks what it touches, which can topple a tower.
- **Pace** is how fast the blobs fall, if nothing is in their way. Too fast, and the pile stays soft
  under its crust.
- **Tap the ledge,** by pressing on it or with T, to shake whatever is soft.
- **Tint the wet** (W) shows soft mud in blue, and reads the blob that you point at.
- **The swallows** (S) build a nest on the wall, from the same mud and by the same rules.

There's mud for 2,000 blobs at a time. The castle is kept in your browser, and shared by its tabs.
"Tallest" counts mud that's set all the way down to the ledge. Press ? for the other keys.

## The rules, and what's proved

A blob holds from 0 to 1,000 whole units of water. These are proved, for every input:

- Every unit that was poured is in the mud, drained or evaporated, and the four figures that are
  worked out for the page add up. A saved castle is checked against this each time it's read.
- A soft blob sets exactly when its own water is down to 400. A set blob softens exactly when it's
  soaked to 480, and a blob can only get wetter if it has a neighbor.
- In each exchange between two neighbors, water goes from the wetter to the drier, and never past
  level. Some always moves if the drier is under 480 and they differ by two units or more.
- Nothing drains unless some blob is on stone or falls off the ledge, nothing evaporates unless some
  blob is in the air, and neither total ever goes down as water moves.
- A blob is moved as soft mud exactly when its water says that it isn't set. Mud that's firm, which
  is set and joined to the stone, isn't moved at all. Neither motion nor a tap changes any water.

The rest is only tested. That includes finding which blobs are neighbors, on stone, in the air or
firm, that all neighbors get their exchange, and how fast water moves. It also includes how mud
trickles, slumps and topples, that a fast pile stays soft inside, and what the page draws, shows and
saves. No test listens to the sound.

## Where the brief was silent

- Setting and softening have different levels, so that a blob can't flicker between them.
- Mud that falls off the ledge is gone, and its water counts as drained.
- A fresh blob keeps its water until it has stopped trickling, and a buried one keeps its last few
  units for good.
- Set mud never cracks. It only comes loose when the mud that holds it is soft.
- The hand falls behind its pace when there's mud just under its fingers, since a blob waits for
  room. It makes up a wait of one blob, and forgets the rest. Well above the mud, it keeps every
  pace. Close over a pile it keeps up to about 10 a second, and past that fresh mud can't trickle
  away in time: held at 9 cm for ten seconds, 13 gives about 12.5, and 20 gives 14 to 16. Mud backs
  up sooner against the wall, and the hand stops when a tower reaches the top of the picture.
- Clearing the ledge starts the count of water again from nothing. For ten seconds, Undo brings the
  castle back with its count. It takes the place of any mud that has been dribbled since, in any
  tab, and "Swap back" is then offered for that mud in the same way.
- A save that can't be read gives way to the first visit's castle. That's one whose water doesn't add
  up, that has one id twice, or that has a blob more than 2.5 cm inside the stone or 10 cm below the
  picture. A toppling tower can drive a blob about half that far into the stone.

## The code

In site/src, mud/ has the rules, with no vars or views. Start with water.stet, and then pile.stet.
picture/ paints the mud a pixel at a time, and draws the scenery. The files beside them are the
page: play.stet has its state, and stage.stet its canvas and pointer.

The page uses Stet's look, icons, dialog, toasts, tooltips and shortcuts. It leaves out extra/undo,
since the mud goes on changing by itself and the one step to undo, Clear, only needs a toast.
