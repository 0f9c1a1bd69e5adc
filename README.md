# Everybody Hold Still

Two thousand spiders share one sheet of silk. When an insect kicks, the pulse spreads along the
threads as blue light, and each spider that feels it clearly runs toward it. Their own footsteps,
in pink, soon drown it out, so they all stop and listen for the next. Several insects keep time with
each other, but the spiders don't, and nobody keeps time for them.

    stet run    # serves it at http://127.0.0.1:8080, for a browser that has WebGPU

- **Drop** a fly, a moth or a dragonfly. It's caught if enough spiders get hold of it in time, and
  otherwise it tears free. Its sharers glow green, and sit out the hunts until they're hungry again.
- **Tickle** the silk, by holding a finger on it, and lead the crowd about. Stroke it to leave a
  trail of light that stirs the spiders along it. A blue ring shows where the finger is.
- **Cut** strands, and the light and the hunters have to go round. Idle spiders begin to mend a cut
  after twenty seconds, and have to start over if you cut it again.
- **Follow** the nearest spider within 5 cm of a tap, until Escape, "Let go" or a new web. The view
  glides after it, unless a tool is pressed or you've panned away. The whole strands that it touches
  are outlined, with an arrow on each that brings it a clue. A card says what it felt in its latest
  turn, and why it runs or holds still.
- **Slow, Freeze and Step** are on that card. They run the whole world at a tenth of its speed, stop
  it, and move it on one tick. The view and the tools go on working.
- **Look closer** with the wheel, a pinch, or `+`, `-`, `0` and the arrows. `1` to `6` choose a
  tool.
- **With only a keyboard,** Tab to the picture. `W`, `A`, `S` and `D` then move a ring, and Space
  presses there as a pointer would.

If you leave it alone, insects blunder in by themselves.

It fits any window of at least 568 by 300, or 320 by 568. There the title, the panel, the card, the
hints and the tools are all on the screen, and none overlaps another. A hint may be left out while
the card leaves it no room. That's only tested, in Chromium.

## The rules

They're kept in whole numbers, in site/src/rules, where nothing knows where on the screen a knot is.
site/src/conduct.stet says what one turn may do to a spider. The proofs hold for any web.

**Vibration travels only along unbroken silk.** It's proved that:
- A knot keeps the loudest pulse that it has: its own, as that fades, or one that a whole strand
  brings. A pulse never grows as it travels.
- Footsteps even out along whole strands and no others, and fade. They never start a signal.
- Nothing spreads into a still part of the web that has been cut off from the rest.
- An insect shakes only the knot that it first stuck to.
- Only mending closes a cut, and the new strand carries nothing until it's finished.

It's only tested that a finger's pluck does shake the silk, at just one knot, and that cuts get
mended, but no sooner than they should.

**A hunting spider stops to listen whenever footsteps mask the signal.** On each tick the vibration
spreads once, and then the colony takes one turn. In that turn, it's proved of every spider that:
- If it's hungry and feels a signal, it hunts, unless it's already holding prey.
- If no signal that it feels is louder than the footsteps, a hunter doesn't move. It listens, or if
  it feels no signal at all, it may give up the hunt.
- A hunter runs if a signal is over six times as loud as the footsteps, or just louder when it's
  already running. It may wait at a knot, though, if there's a crowd on the strand ahead or at its
  end.
- If it's rushing or strolling, its footsteps land on the nearest knot. Otherwise it makes none.

That it takes four hunters to make a crowd is only tested. So are just how clear a signal each
spider waits for, how long it listens to silence, and how heavy a footstep is.

**It takes its direction only from strands that it touches.** It's proved that a spider moves only
along one whole strand that it's standing on or that's tied to its knot, starting from where it
stands. A hunter goes at most 0.54 cm in a tick, toward the end where a pulse is stronger, and only
if that pulse is louder than the footsteps. A stroller goes at most 0.12 cm, and a holder stays put.
The one exception is that a spider whose strand is cut first scrambles onto the nearer knot.

It's proved too that of several clues, a hunter takes the loudest that has room, counting a clue as
a little fainter for each hunter that's on that strand or at its far end. Spiders on other strands
have no say in that, except by their footsteps. In a tie, it may take either.

That clues lead all the way back to a pulse's source is only tested.

**A catch is shared in whole portions that add up to its size.** It's proved that:
- What the sharers' bellies gain adds up to the catch, and differs by at most one portion.
- The sharers are the insect's holders at the moment when there were first enough of them. Whole
  silk joined each of them to it then, and no spider holds two insects.
- A catch is shared once, when its wrapping is done, and nothing else feeds a spider.
- Every portion that was shared is in a belly or has been digested.

That a hunt ever ends in a catch, and when an insect gets away, are only tested.

**The colony pauses together, however many insects there are.** A *pause* is a fifth of a second in
which no hunter runs, anywhere on the sheet. A *source* is a struggling insect or a held tickle.
Several sources keep time with each other, and the spiders don't. A hunter still stops only by what
it feels: footsteps, or nothing at all. It's proved that:
- While there are two or more sources, three seconds never go by without a pause. They count afresh
  only when an insect sticks or a finger is put down.
- Each source kicks or plucks as soon as it arrives, and then at least once in every three seconds.
  An insect's kick is always at full strength, and sets it thrashing.

With just one source, no pause is proved. It's tested that a lone source keeps its own time, and
that the whole colony falls still between one insect's kicks. A lone finger that never stops
stroking can keep hunters running with no pause at all.

That keeping time doesn't starve the colony is only tested: two or three moths that are spread over
the sheet are caught, and so are four flies. One of three moths can still get away, mostly from near
the rim. Eight may split the colony, and all escape.

**A moving finger brushes the silk.** It's proved that:
- In a tick that has no pluck, a held finger brushes once, where it is then, if that's 8 cm or more
  from where it last plucked or brushed. A brush doesn't count as a pluck.
- The one exception is that the pauses come first. While an insect struggles too, a brush may be
  left out, but only once over 2.35 seconds have been counted since the last pause, or since a
  source last kicked. So the three seconds above hold however the finger moves.
- A brush starts a pulse of 3,000 from one knot, unless that's already shaking harder. It moves no
  other knot, and starts nothing louder.
- A finger that keeps still never brushes, and does nothing to the silk between its plucks.

It's only tested that every pause starts that count afresh, and that the keyboard's ring brushes as
a pointer does.

**No play can make the web vanish.** It's proved that however the silk is shaken or cut, no knot is
ever more than 15 cm from where it was tied. That it does shake, and then settles, is only tested.

**The panel says only what's true.** It says "Rush!" while any hunter runs. If none does and some
listen, it says "Everybody holds still", or "The hunters hold still" if more than 20 spiders stroll.
Otherwise it says "All is calm". It's proved that:
- The phrase is the right one for the spiders that were counted.
- It never says that anyone holds still while a hunter runs, nor that everybody does while more than
  20 stroll.

The counting is only tested, so it isn't proved that "Rush!" and "All is calm" are true. That the
page keeps up from tick to tick is only tested too.

**Cut cuts only where you stroke while you're pressing it.** While Cut or Tickle is pressed, by the
pointer or by Space, the silk that's under it stays under it. The wheel, `+` and `-` zoom about the
tool, and stop short where they couldn't keep it in place. The arrows and `0` do nothing until it's
lifted.

A tool is held only while the main button is down, even if another still is. When a mouse moves with
no button down, whatever it held or was panning ends where it last was, and it cuts, drops and
chooses nothing more.

All that is only tested, on generated sequences of events in site/src/input.tests.

**Watching changes nothing.** The same drops, tickles and cuts at the same ticks give the same
world, whoever is followed and at whatever speed. The world doesn't know who's followed or how long
a tick takes, and the code that watches it can only read it. It's proved that pressing and tapping
with Follow leave it just as it was. That Slow, Freeze and Step give it the right number of ticks,
and that a watched game ends as its unwatched twin does, are only tested.

**The card and the arrows show what that spider really felt, and the real reason for what it did.**
Every spider remembers its latest turn. It's proved that:
- What it remembers is just the clues, the crowds and the footsteps that were there when it took
  that turn, whether it was fed, and whether it ran, hunted or held. Nothing later in the tick
  changes that.
- The card's figures are those, and its belly. The reason that it gives fits the figures and the
  spider's mood. It blames a crowd only if that blocks every clue that's louder than the footsteps,
  and the spider would have run without it.
- A card never says that a hungry spider rests or strolls while it shows a signal. In the tick when
  a spider digests its last portion, the card still shows that portion. In the tick when a hungry
  one loses its hold, the card says that it has just let go.
- A holder's card names the insect that it holds, and the share that was recorded for it.
- Just the whole strands that it touches are marked. Each has an arrow if it brought a clue, which
  points the way that the clue leads, and is bold if the spider is running along it.

The wording of the sentences, the trace, which spider a tap chooses, the view's gliding, and that
the page shows all this for the right spider and the latest tick, are only tested.

**Where the proofs stop.** They cover the world's state, for calls that return. About a hundred
indexes, sums and preconditions are checked at run time instead, and would panic if they failed.
It's proved that a gesture cuts only while Cut is held, and drops only while an insect is. That the
page steps the world, passes on what the pointer and the keys do, and shows the right figures is
only tested.

Nothing but the 15 cm is proved about where the silk hangs as it sways. So it's only tested which
knot a pluck, a brush or an insect finds, that a finger finds none beyond 5 cm, and which strands a
stroke or an escape cuts.

**Whole ticks are tested too.** site/src/referee.tests works the rules out again from the list of
strands, and sets every knot, spider, grip and belly beside them on each tick. It watches scripted
games with cuts and several insects, one of them on the full sheet, and generated ones.
site/src/pauses.tests times the pauses and the kicks as a viewer would.

**Also only tested:** zooming, and that hunters close in and go round cuts. site/src/app.tests opens
the page on a software GPU, reads the panel, and looks in the picture for silk, dew, pulses,
footsteps, spiders, insects, portions, cuts, a stroke's trail and the finger's blue ring.
site/src/card.tests and controls.tests do the same for the card, the ring, the outlines and the
arrows. That the words can be read over a moth was only checked by eye. Nothing that's drawn is
proved, and it hasn't been run on a real GPU.

    stet prove && stet test

## Choices that the brief left open

- Several sources kick together at the pace of the slowest, and hold back for longer only if the
  colony has yet to pause. They tire as soon as ever, so a moth that shares the sheet with a
  dragonfly gets fewer kicks in, and more often gets away. The owner wants that left as it is.
- When a newcomer kicks, a source that couldn't wait for the next pause may kick early, once.
- A finger that's held off the silk still counts as a source.
- While an insect struggles, a stroke that never stops goes quiet for about half a second in every
  three, so that the colony can pause. A brush that's left out doesn't start the 8 cm afresh.
- Sources still wait for a pause before they kick. So during such a stroke, a moth kicks and the
  finger plucks about every 2.7 seconds and not every 1.5, and the hunt takes about twice as long.
- A brush is lost under a louder pulse, as any other is. So for about two thirds of a second after a
  pluck, a stroke lights nothing more unless it outruns that pluck.
- The blue ring is the same size on the screen at any zoom, and fits inside the keyboard's ring.
- A hunter goes round a crowd only by a clue that it can feel over the footsteps, or else waits.
- A cut makes a holder let go only if it leaves no way round to the insect of about 19 cm or less.
- A cut neither frees an insect that's being wrapped nor changes who shares it.
- Jerks that come in the same tick add up, but a knot that they'd fling over 14 cm is slowed.
- Silk that's cut right out stays where it is, so you can maroon an insect on it.
- An idle spider has a rough sense of where its home is, though it walks only on whole strands.
- The sheet holds eight struggling insects. A ninth that sticks makes the oldest tear free.
- A finger or an insect shakes the nearer end of the nearest whole strand.
- A signal is a pulse that's coming along a strand, so a spider on the very knot that's plucked
  feels none.
- The outlines are of the strands that a spider touches now, and the arrows are from its latest
  turn. So one that has just left a knot shows one arrow, though it chose among several, and one
  that has just reached a knot shows only the arrow that it came by.
- A hunter that takes hold of an insect in the very tick when it tears free has just let go too.
- A spider that's fed or holding still shows its clues, though it doesn't act on them.
- Choosing closes in to four times, and the viewer may then zoom in or out. Tapping the same spider
  again starts the gliding again, and keeps its trace.
- Two fingers only zoom while the view is gliding. While an insect or Follow is pressed, the wheel
  zooms about the pointer and not the spider.
- If the main button comes up while another is down, nothing is dropped or chosen. A pan goes on
  until the last button is up, but a stroke doesn't turn into one. A pen counts as a mouse.
- If the window changes its size during a stroke, the stroke starts afresh from its next move, and
  nothing is cut in between.
- While a spider is chosen, the view can go past the edge of the scene. It comes back afterward.
- While the card shows in a window under 840 wide, the keyboard's hint is left out below a height of
  364, and the tool's below 336.
- The trace's scale is the loudest that's on it, or 1,000 if that's more. Orange bands are the runs.
- A dropped insect is faintly seen from the start, and a cut's ends are apart from the start, so
  that both show while the world is frozen.

## The code

Start with site/src/world.stet, which steps the sheet, the colony and the insects on the CPU.
site/src/rules/beat.stet tells several sources when to kick. reading.stet and marks.stet say what's
shown of a followed spider, pacer.stet says when a tick is due, and input.stet what the pointer and
the keys do. The shaders are in site/src/look, and scene.stet there draws them in order. There are
no images.

The page uses Stet's look, icons, tooltips, shortcuts and extra/gestures. It leaves extra/zoomable,
which enlarges an element where this has to move a camera and keep drags for its tools. It leaves
toasts too, since the news of a hunt is one line that keeps changing.
