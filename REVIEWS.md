# Reviews

## 2027-01-09, of ac819af

**What I tried.** On the page, with the software GPU: tools used over and over while frozen, zooming
while a tool is held, a right click, a new web under a held finger, a hidden tab, a lost GPU, small
windows, following a spider whose strands are all cut, 80 random steps, and the three-second pause
under an endless stroke. On the world alone: 2,500 webs of every shape, 480 cuts across the sheet at
six speeds, mending a shredded sheet, each insect from the middle to the rim, heaps of insects, and
twenty minutes left alone. I saw no break of SPEC.md's three rules. Nothing ran on a real GPU.

Page steps are in a window of 640 by 400 unless they say otherwise, and their places are in pixels.
Places in the world are in centimeters from the sheet's middle.

### Bugs, worst first

**1. Many pulses at one place in one tick make the whole web vanish for good.**

- *Input, by tickling.* Press "New web". After 100 ms, tap (320, 200) with Follow, and after another
  100 ms press Freeze. Wait 2 s, tap (520, 230) with Tickle 22 times, and press Freeze again.
  Without the page: run `World(2, 1.6)` for 12 ticks, call `tickle_at(vec2(10, 0))` and
  `stop_tickling()` 22 times, and run 50 more. Five taps do no harm. In 89 other trials it took from
  28 to 178.
- *Input, by dropping.* Press "New web" twice, freeze in the same way, and drop eight dragonflies on
  the world's (-11.2, 2.24). Press "Let go", and wait 25 s. Without the page: run `World(3, 1.6)`
  for 12 ticks, drop them, and run 1,400 more. This is rarer. It broke 4 of 148 such heaps, and none
  of 324 heaps of eight that were dropped one after another with the world running.
- *Right answer.* The silk shakes and settles. README.md says that the tools go on working while the
  world is frozen, and that the sheet holds eight insects.
- *What it did.* The silk, all the spiders and the insects leave the picture, and just the forest
  is left. There's no message, and only "New web" brings a web back. The panel goes on telling of a
  hunt that can't be seen, as in "The dragonfly made 3,026 portions".

**2. Zooming out while Cut is held cuts silk that the viewer never stroked.**

- *Input.* Press "New web". Point at (120, 200), and scroll by -500 three times to zoom in. Press
  with Cut at (520, 200), and scroll by 500 six times while holding it. Move to (520, 215), and
  lift.
- *Right answer.* A cut as long as that move, about 4 cm. README.md says that while a tool is
  pressed, the wheel zooms "so that the tool stays where it's put".
- *What it did.* It cut a line of about 35 cm, from near (400, 200) to (520, 215).

**3. Zooming while Space is held parts the finger from the keyboard's ring.**

- *Input.* Press "New web", and give the picture the focus. Press `4`, press `D` eight times, hold
  Space, and press `+`.
- *Right answer.* The two rings stay together. README.md says that Space presses at the keyboard's
  ring, and that the blue ring fits inside it at any zoom.
- *What it did.* The white ring stayed at (448, 200). The blue ring went to (576, 200), and the
  finger went on plucking there.

**4. On a small phone held sideways, the card covers the hint.**

- *Input.* In a window of 568 by 320, or of 667 by 300, follow any spider.
- *Right answer.* Both can be read, as they can at 780 by 390.
- *What it did.* At 568 by 320 the card hides the top of the hint's first half. At 667 by 300 it
  hides that half altogether. The buttons and the spider stay clear at 568 by 320.

### For the owner to decide

README.md names or allows each of these, so none is counted as a bug.

- **Half of a stroke's brushes give no light.** I made the ticket's own sweep, of 80 cm in a second
  from (-40, 0). For the first 0.6 s only the pluck showed, and then the trail began. At 0.25, 0.5
  and 1 cm a tick, 4 of 8, 4 of 8 and 5 of 9 brushes were lost under a pluck. At 2 cm, none was.
- **A stroke goes quiet while an insect struggles, and the plucks slow down.** The ticket makes no
  such exception. Circling at 1.5 cm a tick beside a moth, I went up to 31 ticks without a brush,
  and the finger plucked about every 2.7 s.
- **A lone finger's endless stroke leaves the colony no pause.** The same circling with no insect
  gave none in 30 s. The three-second rule covers only two or more sources.
- **One of three moths can get away from a whole, hungry sheet,** though an earlier ticket asked
  that all be caught. With moths at (-55, 25), (-55, -25) and (55, 0), 0.6 s apart, that happened on
  webs 3, 6 and 7, of webs 2 to 7. Seven other layouts lost none.
- **A finger that's held off the silk slows an insect's kicks.** With one at (0, 70), a fly kicked
  every 80 ticks, and not about every 66.
