# Reviews

Bugs 1 to 6 below have since been fixed, and the owner has settled the questions. README.md says
what holds today.

## 2027-01-09, of ac819af

**What I tried.** On the page, with the software GPU: tools used over and over while frozen, zooming
while a tool is held, a right click, a new web under a held finger, a hidden tab, a lost GPU, small
windows, following a spider whose strands are all cut, 80 random steps, and the three-second pause
under an endless stroke. On the world alone: 2,500 webs of every shape, 480 cuts across the sheet at
six speeds, mending a shredded sheet, each insect from the middle to the rim, heaps of insects, and
twenty minutes left alone. I saw no break of SPEC.md's three rules. Nothing ran on a real GPU.

Page steps are in a window of 640 by 400 unless they say otherwise, and their places are in pixels.
Places in the world are in centimeters from the sheet's middle.

### Bugs, worst first

**1. Many pulses at one place in one tick make the whole web vanish for good.**

- *Input, by tickling.* Press "New web". After 100 ms, tap (320, 200) with Follow, and after another
  100 ms press Freeze. Wait 2 s, tap (520, 230) with Tickle 22 times, and press Freeze again.
  Without the page: run `World(2, 1.6)` for 12 ticks, call `tickle_at(vec2(10, 0))` and
  `stop_tickling()` 22 times, and run 50 more. Five taps do no harm. In 89 other trials it took from
  28 to 178.
- *Input, by dropping.* Press "New web" twice, freeze in the same way, and drop eight dragonflies on
  the world's (-11.2, 2.24). Press "Let go", and wait 25 s. Without the page: run `World(3, 1.6)`
  for 12 ticks, drop them, and run 1,400 more. This is rarer. It broke 4 of 148 such heaps, and none
  of 324 heaps of eight that were dropped one after another with the world running.
- *Right answer.* The silk shakes and settles. README.md says that the tools go on working while the
  world is frozen, and that the sheet holds eight insects.
- *What it did.* The silk, all the spiders and the insects leave the picture, and just the forest
  is left. There's no message, and only "New web" brings a web back. The panel goes on telling of a
  hunt that can't be seen, as in "The dragonfly made 3,026 portions".

**2. Zooming out while Cut is held cuts silk that the viewer never stroked.**

- *Input.* Press "New web". Point at (120, 200), and scroll by -500 three times to zoom in. Press
  with Cut at (520, 200), and scroll by 500 six times while holding it. Move to (520, 215), and
  lift.
- *Right answer.* A cut as long as that move, about 4 cm. README.md says that while a tool is
  pressed, the wheel zooms "so that the tool stays where it's put".
- *What it did.* It cut a line of about 35 cm, from near (400, 200) to (520, 215).

**3. Zooming while Space is held parts the finger from the keyboard's ring.**

- *Input.* Press "New web", and give the picture the focus. Press `4`, press `D` eight times, hold
  Space, and press `+`.
- *Right answer.* The two rings stay together. README.md says that Space presses at the keyboard's
  ring, and that the blue ring fits inside it at any zoom.
- *What it did.* The white ring stayed at (448, 200). The blue ring went to (576, 200), and the
  finger went on plucking there.

**4. On a small phone held sideways, the card covers the hint.**

- *Input.* In a window of 568 by 320, or of 667 by 300, follow any spider.
- *Right answer.* Both can be read, as they can at 780 by 390.
- *What it did.* At 568 by 320 the card hides the top of the hint's first half. At 667 by 300 it
  hides that half altogether. The buttons and the spider stay clear at 568 by 320.

### For the owner to decide

README.md names or allows each of these, so none is counted as a bug.

- **Half of a stroke's brushes give no light.** I made the ticket's own sweep, of 80 cm in a second
  from (-40, 0). For the first 0.6 s only the pluck showed, and then the trail began. At 0.25, 0.5
  and 1 cm a tick, 4 of 8, 4 of 8 and 5 of 9 brushes were lost under a pluck. At 2 cm, none was.
- **A stroke goes quiet while an insect struggles, and the plucks slow down.** The ticket makes no
  such exception. Circling at 1.5 cm a tick beside a moth, I went up to 31 ticks without a brush,
  and the finger plucked about every 2.7 s.
- **A lone finger's endless stroke leaves the colony no pause.** The same circling with no insect
  gave none in 30 s. The three-second rule covers only two or more sources.
- **One of three moths can get away from a whole, hungry sheet,** though an earlier ticket asked
  that all be caught. With moths at (-55, 25), (-55, -25) and (55, 0), 0.6 s apart, that happened on
  webs 3, 6 and 7, of webs 2 to 7. Seven other layouts lost none.
- **A finger that's held off the silk slows an insect's kicks.** With one at (0, 70), a fly kicked
  every 80 ticks, and not about every 66.

## 2027-01-09, second look, of 87b227e

The code is as it was above, so those four bugs are still open. Places are measured as they are
there.

**What I tried.** On the world alone: insects and fast tapping on silk that's cut right out, 120
cuts made beside kicking insects, 135 lone insects on tall and wide sheets, a fly dropped into a
lured crowd, and 40 random games of over two minutes. On the page, with the software GPU: twenty
window sizes, lifting over the tools, a pinch from one point, the focus after "Let go", and stepping
through a spider's last portion. In Chromium on a real clock: two mouse buttons at once, and other
keyboard layouts. Nothing panicked, no pulse crossed a cut, and every lone insect on a whole sheet
was caught. Nothing ran on a real GPU.

### Bugs, worst first

**5. Four dragonflies marooned together can make the whole web vanish, with no Freeze.**

This ends as bug 1 does, but in ordinary play, so try a cure for that on this too.

- *Input.* Press "New web" twice, and wait 100 ms. With Cut, press at (286, 186), move to
  (314, 186), (314, 214), (286, 214) and (286, 186), waiting 100 ms after each move, and lift. That
  cuts out a square of 8 cm. Drop four dragonflies at (300, 200), waiting 500 ms after each.
- *How often.* On the world alone, of 20 such squares, it broke none with three dragonflies, 1 with
  four, 7 with six and 12 with eight. Eight moths broke none. Eight dragonflies beside one straight
  cut across the sheet broke 1 of 20.
- *Right answer.* They struggle there until they're caught or get away. README.md says "Silk that's
  cut right out stays where it is, so you can maroon an insect on it", and that the sheet holds
  eight.
- *What it did.* After 10 s the square, its spiders and the dragonflies were gone from the picture,
  while the panel said "5 spiders have hold of the dragonfly". After 20 s, when the cut had begun to
  be mended, the rest of the web was gone too, and it didn't come back.
- *In between,* at 10 s, the rest of the web looked well, but the tools went wrong:
  - Follow chose nobody, at four places where it does after only three dragonflies.
  - Tickle at (12, 385), over 20 cm from any silk, plucked the rim. The ticket says that it shakes
    nothing beyond 5 cm.
  - If a spider on the square was being followed, the view showed only the forest, even after
    "Let go" and `0`.

**6. For one tick, the card can give the wrong reason for holding still.**

- *Input.* On the opening web, 100 ms after it loads, tap (278.9, 154.1) with Follow. Wait 37.5 s,
  and press Step four times. That's the tick in which this spider digests its last portion.
- *Right answer.* "It's fed, and sits out the hunt.", as in the tick before, since that's why it
  didn't run. README.md says that the card gives "the real reason for what it did", and that a
  hungry spider that feels a signal hunts.
- *What it did.* It said "Signal 5,176", "Footsteps 552", "Hungry" and "It rests." After one more
  Step the spider ran. This lasts long enough to read only with Step, Freeze or perhaps Slow.

### For the owner to decide

- **A tool stays held after its button is up.** Drag with Cut, press the right button too, and lift
  the left: it goes on cutting until the right is lifted. If the page never hears a lift, Cut and
  Tickle go on under a pointer that has no button down, and after a right press the view pans with
  it. A browser's own menu may swallow a lift, as on a Mac's Control-click. I sent those events by
  hand, and had no such menu to try.
- **The arrows part the two rings, as `+` does in bug 3.** Choose Tickle, press `+`, hold Space, and
  press the right arrow twice. The white ring stays at (320, 200), and the finger goes to
  (192, 200).
- **`0` doesn't show the whole sheet while the view is gliding.** It zooms out about the spider.
  After following one at (400, 200), the sheet's right side was off the screen.
- **W, A, S and D go by the letter, and not by the key.** With a Russian layout, the D key doesn't
  move the ring, and no other key is offered.
- **Some small windows are still tight.** The card overlaps the panel at 641 by 400 and at 420 by
  400. At 280 by 653, the card and the tools run 14 pixels off the right edge.
