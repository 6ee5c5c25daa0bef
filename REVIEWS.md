# Reviews

## 2027-01-09, of 0b332e2

I played the built page in Chromium with mouse, keys and touch: 260 random moves with the water and
the saves checked after each, two windows, a hidden one, a save cut short, Clear and Undo, 2,000 soft
blobs, shortcuts wherever the focus was, and 13 screen sizes. Through tests that I didn't commit, I
ran 400 rough games with flips, and saved and reloaded over 100,000 carved castles. The water always
added up, nothing panicked, and none of the page's own saves was refused.

### Bugs, worst first

**1. Two flips wreck whatever is built on the wall.** README.md has this as an open question.

- Input: on a first visit, wait a minute for the swallows to finish their nest. Press F twice.
- Right answer: the castle as it was. TICKET.md says that two flips, one straight after the other,
  leave a dry castle as it was, and SPEC.md lets the player build against the wall.
- What it did: all 27 blobs of the nest fell over 30 cm to the ledge, whether the presses were back
  to back, or 0.1, 0.3, 1 or 5 seconds apart. One flip did the same to 22 dry blobs that I had
  dribbled up the wall. Take back restores them, but the fall is saved, so after a reload it can't.
  Only the help warns of it.

**2. A reload, or opening a second window, can break a dry castle that was standing still.**

- Input: this page test, with the helpers in site/src/player.tests. Its timing has to be exact.

      tab = open_empty_ledge()
      tab.press("3")
      tab.focus(css("canvas"))
      wait(800ms)
      tab.key_down("space")
      wait(8s)
      tab.key_up("space")
      wait(40s)
      tab.press("c")
      click_at(tab, 372.0, 35.0)
      wait(10s)
      before = castle_of(tab)
      tab.reload()
      wait(15s)
      expect castle_of(tab) == before

- Right answer: the same spire, 12.2 cm tall. Nothing was soft or moving, and README.md says that a
  reload keeps each blob's place.
- What it did: the top of the spire broke off and dropped, which closed the carved hole, and
  "Tallest" became 11.3 cm. With `open_beside()` in place of the reload, it broke in the first window
  too, and Take back was disabled there. So it can't be undone either way.
- It's rare: 10 of 105,885 random cuts that left a castle standing did it, and none of 7,000 uncarved
  heaps. In the worst two, over 80 blobs of about 110 came loose.

### For the owner to decide

- **An ordinary spire near the ledge's end can't be flipped** until some of it is carved away, though
  TICKET.md disables Flip only during a stroke or with no mud. Hold Dribble for 30 seconds, 4 cm from
  the end, and press F. With the default mud, 18 of 20 such spires were refused at 3 cm, 14 at 5 cm,
  and none at 7 cm. The notice doesn't show which blobs are in the way. One blob that's falling past
  the end bars a flip too. README.md has this as an open question.
- **A look at a second tab can cost all of Take back's strokes.** Dribble for three seconds, hide the
  tab while the mud is wet, and open the page in another for five seconds without touching it. Back
  in the first, Take back is disabled. README.md allows this, as "taking another tab's castle".

## 2027-01-09, of 3b309c0

I looked where the review above didn't. In Chromium I tried held keys, two mouse buttons at once,
double clicks, Clear twice and its two Undos, storage that's denied, Back to the page, a reset of the
browser's graphics, high contrast, a saved picture, and which tones reach the browser's audio. I also
timed frames and 20 Take backs with 1,990 blobs, and watched memory through three minutes of
dribbling. Through tests that I didn't commit, I cut or soaked the feet of castles of up to 1,600
blobs, called the swallows to 400 damaged or obstructed nests, looked for soft mud that the tint
hides, and reloaded castles that had stopped drying. Nothing panicked, and every piece came to rest.
I didn't try the two bugs above again, and the code hasn't changed since. Places below are distances
from the wall.

### Bugs, worst first

**1. Holding T blows the mud to the left, like a wind.**

- Input: on an empty ledge, set Pace to 20, and dribble for eight seconds at 490 mm, from 190 mm up.
  Then hold T for four seconds, with the key repeating 30 times a second.
- Right answer: the heap trembles and slumps where it stands. SPEC.md says that a tap sets the wet
  parts trembling. With four separate taps a second it stayed one heap, from 374 to 543 mm.
- What it did: three lumps tore off and went along the ledge toward the wall, the farthest to 100 mm.
- Mud in the air is blown too. With T held, one blob that's let go at 400 mm, from 400 mm up, lands at
  about 347 mm, and not at 397. Three dry blobs that fell 30 cm landed 23 cm to the left. A page test
  shows it, with `set_frame_rate(60)`, and `key_repeat("t")` every 33 ms.

**2. After the browser resets its graphics, the castle and the scenery vanish until a reload.** A
browser does that when its GPU process ends, as it may after a driver's reset or for want of memory.

- Input: open a dry castle in a Chromium that draws canvases on the GPU, and end its GPU process. I
  sent DevTools' `Browser.crashGpuProcess`, in a headless one that was started with `--enable-gpu
  --use-gl=angle --use-angle=swiftshader --enable-unsafe-swiftshader --enable-gpu-rasterization
  --ignore-gpu-blocklist`. The canvas got `contextlost`, and then `contextrestored`.
- Right answer: the picture as it was, since the browser has given the canvas back.
- What it did: 40 seconds later there was no sky, wall, ledge or mud, and no notice. Whatever is drawn
  after that is at two thirds of its size, and is never erased, so the hand and the swallows leave
  trails. The tools no longer work where the mud is seen: Carve took nothing from the column where it
  showed, and took two blobs when I clicked on blank space.
- The save is unharmed. A reload mends the picture, but forgets Take back's strokes.

**3. A second window that nobody touches can wipe out Take back, with the castle dry and still.**

- Input: this page test, with the helpers in site/src/player.tests. Its timing has to be exact.

      tab = open_empty_ledge()
      tab.focus(css("canvas"))
      wait(6200ms)
      tab.key_down("space")
      wait(20s)
      tab.key_up("space")
      wait(45s)
      expect tab.is_enabled("Take back")
      _ = open_beside()
      wait(10s)
      expect tab.is_enabled("Take back")

- Right answer: it passes. Nobody did anything and no mud was soft, and saving.tests says that "a
  window that only watches leaves the other's strokes to be taken back".
- What it did: the last line fails. In the first window "In the mud" went from 53 to 52, and Take back
  was disabled, with no notice.
- Unlike the cases in the review above, this needs no carving, wet mud or hidden tab. It's also less
  rare than that review's bug 2: 5 of 460 plain spires changed their water like this when reopened.

### For the owner to decide

- **A stroke goes on after the left button is let go, if the right is down.** Press left, press
  right, and let go of left. The hand dripped seven more blobs in the next second, and the stroke
  ended only when the right was let go too.
- **A double click on Clear's Undo undoes the Undo,** if any mud has been dribbled since. The second
  click lands on "Swap back", so the old castle is off the ledge again, with ten seconds to notice.
