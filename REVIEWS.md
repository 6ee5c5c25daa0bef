# Reviews

## 2027-01-09, of 0b332e2

I played the built page in Chromium with mouse, keys and touch: 260 random moves with the water and
the saves checked after each, two windows, a hidden one, a save cut short, Clear and Undo, 2,000 soft
blobs, shortcuts wherever the focus was, and 13 screen sizes. Through tests that I didn't commit, I
ran 400 rough games with flips, and saved and reloaded over 100,000 carved castles. The water always
added up, nothing panicked, and none of the page's own saves was refused.

### Bugs, worst first

**1. Two flips wreck whatever is built on the wall.** README.md has this as an open question.

- Input: on a first visit, wait a minute for the swallows to finish their nest. Press F twice.
- Right answer: the castle as it was. TICKET.md says that two flips, one straight after the other,
  leave a dry castle as it was, and SPEC.md lets the player build against the wall.
- What it did: all 27 blobs of the nest fell over 30 cm to the ledge, whether the presses were back
  to back, or 0.1, 0.3, 1 or 5 seconds apart. One flip did the same to 22 dry blobs that I had
  dribbled up the wall. Take back restores them, but the fall is saved, so after a reload it can't.
  Only the help warns of it.

**2. A reload, or opening a second window, can break a dry castle that was standing still.**

- Input: this page test, with the helpers in site/src/player.tests. Its timing has to be exact.

      tab = open_empty_ledge()
      tab.press("3")
      tab.focus(css("canvas"))
      wait(800ms)
      tab.key_down("space")
      wait(8s)
      tab.key_up("space")
      wait(40s)
      tab.press("c")
      click_at(tab, 372.0, 35.0)
      wait(10s)
      before = castle_of(tab)
      tab.reload()
      wait(15s)
      expect castle_of(tab) == before

- Right answer: the same spire, 12.2 cm tall. Nothing was soft or moving, and README.md says that a
  reload keeps each blob's place.
- What it did: the top of the spire broke off and dropped, which closed the carved hole, and
  "Tallest" became 11.3 cm. With `open_beside()` in place of the reload, it broke in the first window
  too, and Take back was disabled there. So it can't be undone either way.
- It's rare: 10 of 105,885 random cuts that left a castle standing did it, and none of 7,000 uncarved
  heaps. In the worst two, over 80 blobs of about 110 came loose.

### For the owner to decide

- **An ordinary spire near the ledge's end can't be flipped** until some of it is carved away, though
  TICKET.md disables Flip only during a stroke or with no mud. Hold Dribble for 30 seconds, 4 cm from
  the end, and press F. With the default mud, 18 of 20 such spires were refused at 3 cm, 14 at 5 cm,
  and none at 7 cm. The notice doesn't show which blobs are in the way. One blob that's falling past
  the end bars a flip too. README.md has this as an open question.
- **A look at a second tab can cost all of Take back's strokes.** Dribble for three seconds, hide the
  tab while the mud is wet, and open the page in another for five seconds without touching it. Back
  in the first, Take back is disabled. README.md allows this, as "taking another tab's castle".
