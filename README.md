# Dribbles of Wet Mud

A seaside ledge on which you dribble mud into knobby spires. Each blob stays wobbly until the pile
beneath it has drunk its water. It's a web page written in Stet, whose pages are experimental, and
it has only been tried in Chromium.

    stet run --watch    # serves it at http://127.0.0.1:8080, with Node 22.15 or later
    stet test --scripts # needs Chromium too
    stet prove
    stet release        # writes the site to site/dist

## Playing

Choose a tool, and press and hold in the picture. With a keyboard, tab to the picture, move with the
arrow keys and hold Space. That's a *stroke*, and it keeps the tool that it began with.

- **Dribble** (D) drips mud from the hand, above the ledge or against the wall.
- **Carve** (C) removes every blob whose center is within 12 mm of where you point, along the whole
  of a drag. Each returns to "Blobs left", and its water counts as drained. Mud that's cut off falls.
- **Moisten** (M) gives a dose of water at the press, and then ten a second. A dose is 80 units for
  each blob whose center is within 20 mm, or what brings it to 1,000. A trickling blob takes none.
- **Flip** (F) mirrors the mud about the middle of the ledge, with its lean and its motion. A blob
  stays as it is if a chain of neighbors, soft or set, joins it to the wall, and none joins it to the
  ledge. If a mirrored blob would be a neighbor of one that stays, the flip is refused with a notice.
  Each blob keeps its height, size and water. The scenery, the sun and the tool stay put, and the
  swallows carry on. A flip counts as a stroke, and is disabled during one, or if there's no mud.
- **Take back** (Z) restores the castle and its water to just before the last stroke that changed
  anything, and sends the swallows away. It goes back up to 20 strokes. Clear, its Undo and "Swap
  back", a reload, and taking another tab's castle each forget them.
- **Runniness** is how much water each blob starts with. Stiff mud makes thin towers, creamy mud
  tapers, and slurry soaks what it touches, which can topple a tower.
- **Pace** is how fast the blobs fall, if nothing is in their way. Too fast, and the pile stays soft
  under its crust.
- **Tap the ledge,** by pressing on it or with T, to shake whatever is soft. It trembles and slumps
  where it stands, however fast the taps come.
- **Tint the wet** (W) shows soft mud in blue, and reads the blob that you point at, with the
  pointer or the arrow keys. A ring shows where.
- **The swallows** (S) build a nest on the wall, or repair it, from the same mud and by the same
  rules.

There's mud for 2,000 blobs at a time. The castle is kept in your browser, and shared by its tabs.
"Tallest" counts mud that's set all the way down to the ledge. Press ? for the other keys.

## Limits

- **A flip that would put mud over 2.5 cm into the stone is refused,** with a notice. That's mud over
  2.5 cm past the ledge's end, or on the end's face and over 2.5 cm down it, even if it's only falling
  past. A heap within about 7 cm of the end often has to be trimmed first.
- **A second tab that's opened while mud is still drying** can cost Take back's strokes.
- **A stroke lasts until both mouse buttons are let go.**
- **A double click on Clear's Undo can land on "Swap back",** if mud has been dribbled since.
- **A save doesn't keep the mud's motion,** only its places, shapes and water. So after a reload, or
  in another window, falling mud starts from rest and doesn't trickle, and a toppling piece sticks to
  whatever firm mud it was brushing.
- **Older saves were rounded to 0.01 mm.** They still open, but rarely one of them shifts or dries a
  little the first time.
- **A browser that's killed** can lose the last minute of saves.
- **The player isn't told of a save that can't be read.** The first visit's castle just appears. The
  old text is kept under "castle.unread", but nothing offers it back.
- **Pace goes up to 20,** though close over a pile the hand falls behind above 10, as described below.
- **A finger can't read a blob without using the tool.** A touch always does both.

## The rules, and what's proved

A blob holds from 0 to 1,000 whole units of water. The mud moves 60 times a second, in *ticks*, and
its water on every sixth of them. Two blobs are *neighbors* if they're within 3 mm of each other.
A fresh blob is *trickling* until it has found a place to rest. Set mud is *firm* while it stands
fixed, and otherwise it's a loose piece, which is *tumbling* if it's moving at over 2 cm a second.

### Proved, for every input

**Water**

- Every unit that was poured is in the mud, drained or evaporated, and the four figures that are
  worked out for the page add up.
- A new blob is soft, and one from the hand starts out trickling. A blob sets exactly when its own
  water is down to 400, and softens exactly when it's soaked to 480.
- Apart from Moisten, a blob gets wetter only if it has a neighbor. When water moves, every two
  neighbors get one exchange, unless one of them is still trickling. A trickling blob keeps all its
  water.
- In an exchange, water goes from the wetter to the drier, and never past level. Some always moves
  if the drier is under 480 and they differ by two units or more. That's proved of each exchange by
  itself. That the blobs end up with what their exchanges gave them is only tested.
- After the exchanges, a blob loses water exactly when it has some, has stopped trickling, and is on
  stone or in the air. It's in the air if it has fewer than five neighbors, where the wall and the
  ledge each count as two. What's drained comes from blobs that are on stone, have fallen out of
  sight or were carved, and what's evaporated from blobs in the air. Neither total goes down as
  water moves.
- Neither motion nor a tap changes any water.

**Firm mud**

- A blob is free to move as soft mud exactly when it isn't set.
- Every firm blob is set, and is joined to the stone by a chain of firm neighbors. Each time that
  water moves, a set blob that touches stone or firm mud becomes firm, unless its piece is tumbling.
- As time passes, a firm blob stays just as it is, unless it has softened, or no longer touches
  stone or firm mud. If no firm blob softens, all of them stay, through taps and new blobs too.
- Time never takes a blob's center into the stone, whatever falls on it, and nor do Carve and Moisten.
  That the hand and the swallows put each new blob outside it is only tested.

**Carve, Moisten and Take back**

- Carve removes exactly the blobs in reach of its path, and their water is drained. The others keep
  their places and their water.
- A dose gives 80 units, or what fills it, to exactly the blobs in reach that aren't trickling, and
  just that is counted as poured. It moves no blob, and softens one only by bringing it to 480.
- After either, firm mud is still joined to the stone. A firm blob that's left is just as it was,
  unless it has softened, or no longer touches stone or firm mud.
- Taking back the stroke that has just ended gives exactly the castle from before it, whatever has
  become of the mud, provided that the stroke counted as a change. Nothing is taken back during a
  stroke, and a stroke keeps its tool.

**Flip**

- A flip happens exactly when there's mud, no stroke is held, and no mirrored blob would be too deep
  in the stone (over 2.5 cm), or a neighbor of one that stays. Otherwise nothing changes.
- A blob stays exactly when neighbors join it to the wall and not to the ledge. Every other has its
  place, lean and speed mirrored. A blob that the flip makes firm is stopped. Each keeps its height,
  size and water, and is soft or set as before. No figure for water changes.
- Afterward, firm mud is still joined to the stone. A firm blob comes loose only if neither the stone
  nor firm mud holds it in its new place.
- If every blob is joined to the wall or the ledge, a flip leaves room for a second, which brings each
  back to its place (within 10^-12 mm), with its water, size and shape. That leaves out a castle with
  a blob off the side of the picture or too deep in the stone, or with a gap so nearly 3 mm that
  rounding in the last digit decides whether it's a touch. It's proved with no time between the flips.
  That a dry castle stands still for as long as you wait between them is only tested.
- Taking back a flip gives exactly the castle from before it, whatever has become of the mud.

**The hand, and saves**

- A hand that's let go never drips. A held one never gets ahead of its pace, beyond the blob that
  each press gives at once. A blob that's due waits only if the hand finds mud in its way, or has
  none.
- A save that the page makes has the same water as its castle, and passes the first of the checks
  under "Checked as the page runs". No two blobs have the same id, in a castle or in its save.
- A save keeps each blob's place, size, lean and flatness to the last digit, if it's in a possible
  place. So a castle that's all firm is opened with the same blobs and water, and all firm. Turning
  the save into text and back is only tested, and so is that dry mud then stays as dry.

### Where the proofs stop

- They share the code's own sums for whether a blob touches another blob or the stone, is in the
  hand's way or a tool's reach, has fallen, or is in the stone, too deep in it or astray in a save.
  Those sums are only tested, though it's proved that no pair that they call neighbors is missed.
- They say which blobs gain and lose water, and not how fast. For a blob that's both on stone and
  in the air, they don't say how its loss is split.
- They're about the files in site/src/mud. That the page calls those, and shows what they return,
  is only tested.
- They say nothing of a call that panics, and it isn't proved that none does.

### Checked as the page runs

- Each time that a save is read, its water has to add up and agree with which blobs are set, its ids
  have to differ, and each blob has to be of a possible size and in a possible place.
- A save is also refused if over 10^15 units were poured, or if a blob has over 24 neighbors. That
  the page's own saves pass these is only tested. No blob has been seen to have more than 10.
- A blob's radius is checked to be at most 6.4 mm, which finding its neighbors relies on.

### Only tested

- That soft mud wobbles in the picture until it sets, that set mud doesn't, and that a tap sets soft
  mud trembling.
- That taps at any rhythm push no mud steadily to one side.
- How fast water moves, how mud trickles, slumps and topples, and that a fast pile stays soft
  inside. That includes a blob's trickling until it lands, which is what keeps it wet as it falls.
- That mud which is cut off falls, keeps its shape and comes to rest, without sinking into what it
  lands on.
- That moving mud carries on after a flip as its mirror image, or just as it would have if it stays.
- That doses come ten a second, which strokes count as having changed something, that 20 are taken
  back in order, and what forgets them.
- That a drag carves its whole path. Within one frame that takes the points that the browser says
  it passed, which was checked by hand in Chromium, and has no test.
- How many blobs the hand really gives, the swallows' nest, and "Tallest".
- That the page saves in time for a reload, what Clear and Undo do, how tabs share a castle, and that
  saving goes on after a full device or a frozen tab.
- The tint, the controls, that they fit a phone, and the rest of what the page draws and shows.
- That the whole picture comes back after the browser resets its graphics. That's a script in test/.
- Which sounds the page asks for, and that it asks for none when it's muted. The tests listen in
  place of the browser, so no test checks what speaker.stet makes of them.

## Where the brief was silent

- Setting and softening have different levels, so that a blob can't flicker between them.
- Mud that falls off the ledge is gone, and its water counts as drained.
- A fresh blob keeps its water until it has stopped trickling, and a buried one keeps its last few
  units for good.
- Set mud never cracks. It only comes loose when the mud that holds it is soft, or is carved away.
- A loose piece stops dead once it has pressed 4 mm into stone or set mud. Otherwise a heavy one
  would sink through what it lands on. The stone also stops any blob's center 0.1 mm short of it.
- A tapped ledge shakes in swings of a third of a second, and a tap that comes during one takes effect
  at the next. A blob or a piece that's falling and touches nothing isn't shaken.
- Carve goes on while it's held still, so it takes whatever falls into its ring. Mud from just above
  gets there in about an eighth of a second.
- A stroke has changed something if its own tool gave a blob, took one or gave water. What the
  swallows or the air did meanwhile doesn't count, though Take back undoes that too.
- The pointer and Space make one stroke, which lasts until both are let go.
- The hand falls behind its pace when there's mud just under its fingers, since a blob waits for
  room. It makes up a wait of one blob, and forgets the rest. Well above the mud, it keeps every
  pace. Close over a pile it keeps up to about 10 a second, and past that fresh mud can't trickle
  away in time: held at 9 cm for ten seconds, 13 gives about 12, and 20 about 15. Mud backs up
  sooner against the wall. When a tower reaches the top of the picture the hand stops, and the hint
  says why.
- A flip counts as a stroke even if all the mud stays, or looks the same both ways. Mud that it puts
  a little way into the wall is left there if it's firm, and is otherwise pushed out. For a flip the
  ledge begins at the wall's face, so mud that's well inside the wall isn't on it, and can stay.
- The wall drains what a flip puts against it, so two flips can cost a buried blob its last few units.
- The castle is saved at each press, release, tap, call, Flip, Take back or Clear, and every two
  seconds while its water is changing, or mud is being carved or coming to rest. Other tabs then take
  that castle, and their swallows leave. A tab that's in a stroke keeps its own, so of two that are
  held at once, the last to be let go wins.
- A browser allows no sound until a first touch has ended, so that touch is silent.
- The sea and the chicks keep still if less motion was asked for when the page opened.
- Clearing the ledge starts the count of water again from nothing. For ten seconds, Undo brings the
  castle back with its count. It takes the place of any mud that has been dribbled since, in any
  tab, and "Swap back" is then offered for that mud in the same way.
- A save that can't be read gives way to the first visit's castle. That's one that fails the checks
  above, where a possible place is no more than 10 cm below the picture, or 2.5 cm into the stone.

## The code

In site/src, mud/ has the rules, with no vars or views. Start with water.stet, and then pile.stet.
The lemmas for their claims are in mud/proofs/. picture/ paints the mud a pixel at a time, and draws
the scenery. The files beside them are the page: play.stet has its state, and stage.stet its canvas
and pointer.

The page uses Stet's look, icons, dialog, toasts, tooltips and shortcuts, and extra/undo for Take
back.
