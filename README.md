# Dribbles of Wet Mud

This is a toy for building mud spires on a seaside ledge, as children and swallows do. Each blob
that you dribble stays wobbly until the pile beneath it has drunk its water. It's a web page written
in Stet, whose pages are experimental, and it has only been tried in Chromium.

## Build a first spire

1. Run `stet run --watch`, which needs Node 22.15 or later, and open http://127.0.0.1:8080.
2. Click Clear, to wash away the castle that greets you.
3. Press and hold a little above the ledge for ten seconds. Or tab to the picture, move with the
   arrow keys, and hold Space.
4. Let go. In a few seconds, about 70 blobs have set into a spire some 12 to 18 cm tall.
5. Press ? for the keys, and for more things to try.

This command builds one for you in Chromium, and saves its picture as tmp/screenshots/spire.png.

```sh
stet eval site/src/app.stet <<'END'
tab = open_tab("/"); tab.click("Clear"); tab.focus(css("canvas"))
  tab.key_down("space"); wait(10s); tab.key_up("space"); wait(5s)
    tab.screenshot("spire"); tab.texts(css(".castle dd"))
END
```

Its answer is `["16.0 cm", "0", "71", "1,929"]`: the height, and the blobs that are soft, set and
left.

## Rules that must always hold

A blob holds from 0 to 1,000 whole units of water, and is either *soft* or *set*. Set mud is *firm*
while it stands fixed, and is otherwise a *loose piece*. Two blobs are *neighbors* if they're within
3 mm of each other. The *stone* is the wall and the ledge. All of these rules are proved.

1. Every unit that was poured is in the mud, drained or evaporated, so the page's four figures add
   up.
2. A blob sets exactly when its own water is down to 400, and softens exactly when it's soaked to
   480 units. The gap keeps it from flickering between the two.
3. A blob is free to move as soft mud exactly when it isn't set.
4. Apart from Moisten, a blob gets wetter only if it has a neighbor. Neither motion nor a tap
   changes any water.
5. Every firm blob is set, and is joined to the stone by a chain of firm neighbors.
6. Time, Carve and Moisten leave each firm blob that remains just as it is, unless it has softened,
   or no longer touches stone or firm mud. As time passes, all of them stay if none softens, through
   taps and new blobs too.
7. Neither time, Carve nor Moisten takes a blob's center into the stone, whatever falls on it.
8. There are at most 2,000 blobs at a time, and no two have the same id, in a castle or in its save.

## The other rules

A rule here is proved only if its item begins with **Proved**.

### Water

The mud moves 60 times a second, in *ticks*, and its water on every sixth of them, in *beats*. A
fresh blob is *trickling* until it has found a place to rest.

- **Proved:** A new blob is soft. One from the hand starts out trickling, and keeps all its water
  while it trickles.
- **Proved:** On a beat, every two neighbors get one exchange, unless one is trickling. Water goes
  from the wetter to the drier, and never past level. Some always moves if the drier is under 480
  and they differ by two units or more.
- **Proved:** After the exchanges, a blob loses water exactly when it has some, isn't trickling, and
  is on stone or in the air. It's in the air if it has fewer than five neighbors, where the wall and
  the ledge each count as two.
- **Proved:** A blob that's carved, or falls out of sight, is gone, and its water counts as drained.
  Whatever else is drained comes from blobs on stone, and what's evaporated from blobs in the air.
  Neither total goes down as water moves.
- A buried blob keeps its last few units for good, and a pile that's built fast stays soft under its
  crust.

### Motion

- **Proved:** On a beat, a set blob that touches stone or firm mud becomes firm, unless its piece is
  tumbling at over 2 cm a second.
- Set mud never cracks. Mud that's cut off falls, keeps its shape and comes to rest. It stops dead
  once it has pressed 4 mm into stone or set mud, so that a heavy piece can't sink through.
- The stone stops a blob's center 0.1 mm short of it, and the hand and the swallows put each new
  blob outside it.
- Pressing on the ledge, or T, taps it. Soft mud trembles and slumps where it stands, however fast
  the taps come. The ledge shakes in swings of a third of a second, and a tap during one takes
  effect at the next. Falling mud that touches nothing isn't shaken.

### Strokes and Take back (Z)

A *stroke* is one use of a tool. It lasts until the pointer, with both mouse buttons, and Space have
all been let go. It counts as a change if its own tool gave a blob, took one or gave water, whatever
the swallows or the air did meanwhile.

- **Proved:** A stroke keeps the tool that it began with, and nothing is taken back during one.
- **Proved:** Taking back the change that has just ended, or a flip, gives exactly the castle and
  water from before it, whatever has become of the mud.
- Take back goes through the last 20 changes in order, and sends the swallows away. Clear, its Undo
  and "Swap back", a reload, and taking another tab's castle each forget them.

### Dribble (D)

- The hand drips mud above the ledge or against the wall. Runniness is the water that each blob
  starts with. Stiff mud makes thin towers, creamy mud tapers, and slurry soaks what it touches,
  which can topple a tower.
- **Proved:** A hand that's let go never drips. A held one never gets ahead of its Pace, beyond the
  blob that each press gives at once. A blob that's due waits only if there's mud in its way, or
  none left.
- The hand makes up a wait of one blob, and forgets the rest. Well above the mud it keeps any Pace,
  up to 20 a second. Close over a pile it keeps up to about 10, and less against the wall. Held at 9
  cm for ten seconds, 13 gives about 12, and 20 about 15.
- When a tower reaches the top of the picture, the hand stops, and the hint says why.

### Carve (C) and Moisten (M)

- **Proved:** Carve removes exactly the blobs whose centers are within 12 mm of its path. The others
  keep their places and their water.
- That path is the whole of a drag, and the blobs return to "Blobs left". Held still, Carve takes
  whatever falls into its ring, as mud from just above does in about an eighth of a second.
- **Proved:** A dose from Moisten gives 80 units, or what fills it, to exactly the blobs whose
  centers are within 20 mm and that aren't trickling. Just that counts as poured, and no blob moves.
- A dose comes at the press, and then ten times a second.

### Flip (F)

- **Proved:** A flip mirrors each blob's place, lean and speed about the middle of the ledge, except
  that a blob stays if a chain of neighbors, soft or set, joins it to the wall and none joins it to
  the ledge. Each keeps its height, size and water, and is soft or set as before. One that becomes
  firm is stopped, and a firm one comes loose only if neither stone nor firm mud holds it in its new
  place.
- **Proved:** A flip happens exactly when there's mud, no stroke is held, and no mirrored blob would
  be over 2.5 cm into the stone, or a neighbor of one that stays. Otherwise nothing changes.
- **Proved:** If every blob is joined to the stone, a flip leaves room for a second straight after
  it, which brings each back to within 10^-12 mm, with its water, size and shape. That leaves out a
  castle with a blob off the side of the picture or too deep in the stone, or with a gap so nearly 3
  mm that rounding decides whether it's a touch.
- The button is disabled during a stroke or with no mud. Any other refusal gets a notice, which
  names the stone if there are both reasons. Mud would go too deep if it's over 2.5 cm past the
  ledge's end, or on the end's face and over 2.5 cm down it, even if it's only falling past. So a
  heap within about 7 cm of the end often has to be trimmed first.
- A flip counts as a change, even if all the mud stays or looks the same both ways. The scenery, the
  sun and the tool stay put, and the swallows carry on. Moving mud goes on as its mirror image, or
  just as it would have if it stays. A dry castle stands still for as long as you wait.
- Mud that's flipped a little way into the wall is left there if it's firm, and is otherwise pushed
  out. For a flip, the ledge begins at the wall's face, so mud that's well inside the wall can stay.
  The wall drains what's put against it, so two flips can cost a buried blob its last few units.

### Saving, tabs and Clear

- The castle is saved in the browser at each press, release, tap, call, Flip, Take back or Clear.
  It's also saved every two seconds while its water is changing, or mud is being carved or coming to
  rest. Saving goes on after a full device or a frozen tab, but a browser that's killed can lose a
  minute.
- **Proved:** A save has its castle's water, and each blob's place, size, lean and flatness to the
  last digit, if it's in a possible place. So a castle that's all firm reopens the same, and all
  firm.
- A save doesn't keep motion. When it's opened, falling mud starts from rest and doesn't trickle,
  and a toppling piece sticks to any firm mud that it was brushing. Nor does it keep the tool, the
  sliders or the tint. Older saves, which were rounded to 0.01 mm, rarely shift or dry a little at
  first.
- A save is checked each time that it's read. Its water has to add up and agree with which blobs are
  set, and its ids have to differ. Each blob has to be of a possible size and in a possible place,
  no more than 10 cm below the picture or 2.5 cm into the stone.
- **Proved:** A save that the page makes passes those checks.
- A save is also refused if over 10^15 units were poured, or a blob has over 24 neighbors. No blob
  has been seen to have more than 10.
- A save that can't be read gives way to the first visit's castle, with no notice. Its text is kept
  under "castle.unread", but nothing offers it back.
- Other tabs take each castle that's saved, and their swallows leave. So a tab that's opened while
  mud is drying can cost Take back's strokes. A tab that's in a stroke keeps its own castle, so of
  two that are held at once, the last to be let go wins.
- Clear empties the ledge, and starts the count of water again. For ten seconds, Undo brings both
  back, in place of any mud that has been dribbled since, in any tab. "Swap back" is then offered
  for that mud in the same way, and a double click on Undo can land on it.

### What you see and hear

- Soft mud wobbles in the picture, and set mud doesn't. "Tallest" counts mud that's set all the way
  down to the ledge.
- "Tint the wet" (W) shows soft mud in blue, and reads the blob that the pointer or the arrow keys
  are at, where a ring shows. A finger can't do that without also using the tool.
- The swallows (S) build or repair a nest on the wall, from the same mud and by the same rules.
- The sea and the chicks keep still if less motion was asked for when the page opened.
- A muted page makes no sound. A first touch is silent, since a browser allows none until it ends.
- The controls fit a phone, and the picture comes back after the browser resets its graphics.

## What is proved, and what is only tested

A proved rule holds for every input to the code in site/src/mud. The other rules are only tested, or
are limits that were seen in play. That covers how fast water moves, how mud trickles, slumps and
topples, the swallows, when the page saves, and all that it draws. The proofs also stop short in
these ways.

- It's only tested that the page calls the proved code, and shows what that returns.
- They share the code's sums for whether a blob touches another or the stone, is in the hand's way
  or a tool's reach, has fallen, is in the stone or too deep in it, or is in a possible place. Those
  sums are only tested, though it's proved that no pair which they call neighbors is missed. That
  relies on a radius of at most 6.4 mm, which is checked as the page runs.
- They cover each exchange by itself. It's only tested that the blobs end up with what their
  exchanges gave them. They don't say how the loss is split for a blob that's both on stone and in
  the air.
- It's only tested that a save survives being turned into text and back, that dry mud then stays as
  dry, and that the page's own saves keep to the limits on units and neighbors.
- They say nothing of a call that panics, and it isn't proved that none does.

No test has a drag that bends within one frame, which was checked by hand in Chromium. The tests
listen for which sounds are asked for, so none checks what speaker.stet makes of them.

## The code

Run `stet test --scripts`, which needs Chromium, and `stet prove` to check a change. `stet release`
writes the site to site/dist. The code is in site/src.

- **mud/** has the rules, with no vars or views. Start with water.stet, and then pile.stet, whose
  parts are tools.stet and flip.stet. The lemmas are in mud/proofs/.
- **picture/** paints the mud a pixel at a time, and draws the scenery and the tool.
- **The files beside those** are the page. play.stet has the mud's state, and each `Deed` of the
  player's goes through its `perform`. choices.stet has the tool and the sliders, stage.stet the
  canvas and the pointer, and saving.stet and clearing.stet the rest of what changes the castle.
- **page_tests/** has the tests that open the page, by subject. The other tests are beside their
  code, and a helpers.tests has only helpers. The script in the project's test/ resets Chromium's
  graphics.

The page uses Stet's look, icons, dialog, toasts, tooltips and shortcuts, and extra/undo for Take
back.
