# Everybody Hold Still

This is a world to watch and play with in a browser. It shows how a crowd of hunters can keep time
with no leader.

Two thousand spiders share one sheet of silk. When an insect kicks, a pulse spreads along the
threads as blue light, and each spider that feels it clearly runs toward it. Their own footsteps, in
pink, soon drown it out, so they all stop and listen for the next.

## A first hunt

Run this in the project's folder, and open http://127.0.0.1:8080 in a browser that has WebGPU.

    stet run

The page opens on a hunt that's under way. To start your own:

1. Press **New web**, the last button at the bottom. The panel at the top says "All is calm". If you
   leave the web alone for long, insects blunder in by themselves.
2. Choose **Moth**, and tap the middle of the sheet. The panel says "A moth is falling."
3. Watch it kick. The panel goes from "Rush!" to "Everybody holds still" and back, and counts the
   spiders that have hold of the moth. It takes 520.
4. After about fifteen seconds they wrap it, and the panel says how many portions it made.

Then try the other tools, which the keys `1` to `6` also choose.

- **Fly, Moth and Dragonfly** drop an insect.
- **Tickle** holds a finger on the silk, to lead the crowd about. Stroke with it to leave a trail of
  light that stirs the spiders along it.
- **Cut** parts the strands that you drag across, so the light and the hunters have to go round.
- **Follow** chooses a spider. A card then says what it felt, and why it runs or holds still.

You can look closer with the wheel, a pinch, or `+`, `-`, `0` and the arrows. With only a keyboard,
Tab to the picture. `W`, `A`, `S` and `D` then move a ring, and Space presses there as a pointer
would.

## What is proved, and what is only tested

These are proved for any web and any play:

- Vibration travels only along unbroken silk.
- A hunter stops whenever footsteps mask the signal, and takes its direction only from strands that
  it touches.
- A catch is shared in whole portions that add up to its size.
- While an insect shares the web with another or with a finger, the colony pauses in every three
  seconds. The count starts afresh with each arrival.
- No knot ever strays more than 15 cm.
- A followed spider's card is worked out from what it really felt.

It's only tested that hunts end in a catch, that cuts get mended, and which knot or strand a tool or
an insect finds. So is the page itself: that it steps the world, passes on what the pointer and the
keys do, shows the right figures and fits the window in Chromium. The picture is tested on a
software GPU, and hasn't been run on a real one. That words can be read over a moth was only checked
by eye.

The proofs cover the world's state, for calls that return. About a hundred indexes, sums and
preconditions are checked at run time instead, and would panic if they failed. This runs the proofs,
and then the tests, which take about eight minutes and need Chromium:

    stet prove && stet test

## The rules

The world moves in *ticks*, sixty to the second. In each, the vibration spreads once, and then every
spider takes one turn. Each subject below gives the rules that are proved, and then the rest, which
are tested at most.

### The silk

It's proved that:
- A knot keeps the loudest pulse that it has: its own, as that fades, or one that a whole strand
  brings. A pulse never grows as it travels.
- Footsteps even out along whole strands and no others, and fade. They never start a signal.
- Nothing spreads into a still part of the web that has been cut off from the rest.
- Only mending closes a cut, and the new strand carries nothing until it's finished.
- However the silk is shaken or cut, no knot is ever more than 15 cm from where it was tied.

These aren't proved:
- The silk shakes, and then settles. Jerks that come in the same tick add up, but a knot that they'd
  fling over 14 cm is slowed.
- A finger or an insect shakes the nearer end of the nearest whole strand. A finger finds none
  beyond 5 cm.
- Silk that's cut right out stays where it is, so you can maroon an insect on it.
- Idle spiders begin to mend a cut after twenty seconds, and start over if you cut it again.

### Running and holding still

A *signal* is a pulse that's coming along a strand, so a spider on the very knot that's plucked
feels none. Each strand that brings a signal gives a *clue*.

It's proved of every spider's turn that:
- If it's hungry and feels a signal, it hunts, unless it's already holding prey. One that has eaten
  sits out the hunts until it's hungry again.
- If no signal that it feels is louder than the footsteps, a hunter doesn't move. It listens, or if
  it feels no signal at all, it may give up the hunt.
- A hunter runs if a signal is over six times as loud as the footsteps, or just louder when it's
  already running. It may wait at a knot, though, for a crowd on the strand ahead or at its end.
- It moves only along one whole strand that it's standing on or that's tied to its knot, starting
  from where it stands. But if its strand is cut, it first scrambles onto the nearer knot.
- A hunter goes at most 0.54 cm, toward the end where a pulse is stronger. A stroller goes at most
  0.12 cm, and a holder stays put.
- Of the clues that are louder than the footsteps, a hunter takes the loudest that has room, or else
  waits. A clue counts as a little fainter for each hunter on its strand or at its far end. Spiders
  elsewhere have no say, except by their footsteps. In a tie, it may take either.
- If it's rushing or strolling, its footsteps land on the nearest knot. Otherwise it makes none.

These aren't proved:
- It takes four hunters to make a crowd.
- Clues lead all the way back to a pulse's source, so hunters close in, and go round cuts.
- An idle spider has a rough sense of where its home is.

Nor is it proved just how clear a signal each spider waits for, how long it listens to silence, or
how heavy a footstep is.

### Insects and catches

It's proved that:
- An insect shakes only the knot that it first stuck to. Its kick is always at full strength, and
  sets it thrashing.
- The sheet holds at most eight struggling insects.
- The sharers are the insect's holders at the moment when there were first enough of them. Whole
  silk joined each of them to it then, and no spider holds two insects.
- A catch is shared once, when its wrapping is done, and nothing else feeds a spider.
- What the sharers' bellies gain adds up to the catch, and differs by at most one portion.
- Every portion that was shared is in a belly or has been digested.

These aren't proved:
- An insect is caught if enough spiders get hold of it in time, and its sharers glow green.
  Otherwise it tears free.
- A cut makes a holder let go only if it leaves no way round to the insect of about 19 cm or less.
  It neither frees an insect that's being wrapped nor changes who shares it.
- A ninth insect that sticks makes the oldest tear free.

### Pausing together

A *pause* is a fifth of a second in which no hunter runs, anywhere on the sheet. A *source* is a
struggling insect or a held finger, even one that's off the silk. Several sources keep time with
each other, but nobody keeps time for the spiders. A hunter still stops only by what it feels.

It's proved that:
- While there are two or more sources, three seconds never go by without a pause, however a finger
  moves. They count afresh only when an insect sticks or a finger is put down.
- Each source kicks or plucks as soon as it arrives, and then at least once in every three seconds.

These aren't proved:
- Several sources kick together at the pace of the slowest, and hold back for longer only if the
  colony has yet to pause. When a newcomer kicks, a source that couldn't wait for the next pause may
  kick early, once.
- Insects tire as soon as ever, so a moth that shares the sheet with a dragonfly gets fewer kicks
  in, and more often gets away.
- Keeping time doesn't starve the colony. Two or three moths that are spread over the sheet are
  caught, and so are four flies. One of three moths can still get away, mostly from near the rim,
  and eight may split the colony and all escape.
- A lone source keeps its own time, and the whole colony falls still between one insect's kicks. But
  a lone finger that never stops stroking can keep hunters running with no pause at all.

### The finger

A held finger *plucks* the silk now and then, and *brushes* it as it moves.

It's proved that:
- In a tick that has no pluck, a finger brushes once, where it is then, if that's 8 cm or more from
  where it last plucked or brushed. A brush doesn't count as a pluck.
- The pauses come first. While an insect struggles too, a brush may be left out, but only once over
  2.35 seconds have been counted since the last pause, or since a source last kicked. A brush that's
  left out doesn't start the 8 cm afresh.
- A brush starts a pulse of 3,000 from one knot, unless that's already shaking harder. It moves no
  other knot, and starts nothing louder.
- A finger that keeps still never brushes, and does nothing to the silk between its plucks.

These aren't proved:
- A pluck shakes the silk at just one knot. For about two thirds of a second afterward, a stroke
  lights nothing more unless it outruns that louder pulse.
- Every pause starts the count of 2.35 seconds afresh. So beside an insect, a stroke that never
  stops goes quiet for about half a second in every three. The sources still wait for that pause, so
  a moth kicks and the finger plucks about every 2.7 seconds and not every 1.5, and the hunt takes
  about twice as long.
- The keyboard's ring brushes as a pointer does.
- A blue ring shows where the finger is. It's the same size on the screen at any zoom, and fits
  inside the keyboard's ring.

### The panel

The panel says "Rush!" while any hunter runs. If none does and some listen, it says "Everybody holds
still", or "The hunters hold still" if more than 20 spiders stroll. Otherwise it says "All is calm".

It's proved that the phrase is the right one for the spiders that were counted. It never says that
anyone holds still while a hunter runs, nor that everybody does while more than 20 stroll. The
counting is only tested, so it isn't proved that "Rush!" and "All is calm" are true, nor that the
page keeps up from tick to tick.

### Following a spider

It's proved that:
- Pressing and tapping with Follow leave the world just as it was.
- A spider remembers just the clues, the crowds and the footsteps that were there in its latest
  turn, whether it was fed, and whether it ran, hunted or held. Nothing later in the tick changes
  that.
- The card's figures are those, and its belly. The reason that it gives fits the figures and the
  spider's mood. It blames a crowd only if that blocks every clue that's louder than the footsteps,
  and the spider would have run without it.
- A card never says that a hungry spider rests or strolls while it shows a signal. In the tick when
  a spider digests its last portion, the card still shows that portion. In the tick when a hungry
  one loses its hold, even a hold that it took in that tick, the card says that it has just let go.
- A holder's card names the insect that it holds, and the share that was recorded for it.
- Just the whole strands that it touches now are outlined. Each has an arrow if it brought a clue in
  that turn, even to a spider that's fed or holding still. The arrow points the way that the clue
  leads, and is bold if the spider is running along it. So one that has just left a knot shows one
  arrow, though it chose among several, and one that has just reached a knot shows only the arrow
  that it came by.

These aren't proved:
- A tap chooses the nearest spider within 5 cm, and it's followed until Escape, "Let go" or a new
  web. Tapping the same spider again keeps its trace.
- The page shows all this in the right words, for the right spider and the latest tick.
- The scale of the card's trace is the loudest that's on it, or 1,000 if that's more. Its orange
  bands are the runs.
- The card's Slow, Freeze and Step run the whole world at a tenth of its speed, stop it, and move it
  on one tick. The view and the tools go on working. A dropped insect is faintly seen from the
  start, and a cut's ends are apart from the start, so both show while the world is frozen.
- The same drops, tickles and cuts at the same ticks give the same world, whoever is followed and at
  whatever speed. The world doesn't know who's followed or how long a tick takes, and the code that
  watches it can only read it.

### The tools and the view

It's proved that a gesture cuts only while Cut is held, and drops only while an insect is.

These aren't proved:
- Cut cuts only where you stroke. While Cut or Tickle is pressed, by the pointer or by Space, the
  silk that's under it stays under it. The wheel, `+` and `-` zoom about the tool, and stop short
  where they couldn't keep it in place. The arrows and `0` do nothing until it's lifted.
- If the window changes its size during a stroke, the stroke starts afresh from its next move, and
  nothing is cut in between.
- A tool is held only while the main button is down. If that comes up while another is down, nothing
  is dropped or chosen. A pan goes on until the last button is up, but a stroke doesn't turn into
  one.
- When a mouse moves with no button down, whatever it held or was panning ends where it last was,
  and it cuts, drops and chooses nothing more. A pen counts as a mouse.
- Choosing a spider closes in to four times, and you may then zoom in or out. The view glides after
  it, unless a tool is pressed or you've panned away. Tapping it again starts the gliding again.
- While the view glides, two fingers only zoom. While an insect or Follow is pressed, the wheel
  zooms about the pointer and not the spider.
- While a spider is chosen, the view can go past the edge of the scene. It comes back afterward.
- The page fits any window of at least 568 by 300, or 320 by 568. The title, the panel, the card,
  the hints and the tools are all on the screen, and none overlaps another. But while the card shows
  in a window under 840 wide, the keyboard's hint is left out below a height of 364, and the tool's
  below 336.

## The code

The code is in site/src. Start with `World.step` in world.stet, which is one tick.

| Files | What they do |
|-|-|
| rules/ | They keep the rules in whole numbers, and don't know where on the screen a knot is. |
| sheet, drape, weaving | They hold the silk, let it sway, and spin it. |
| colony, spider, pose | They give each spider its turn, and pose it for drawing. |
| prey, insect, grip | They step the insects, and keep track of who holds each. |
| tickle, sources | They pluck and brush, and ask rules/beat.stet when the sources are to kick. |
| conduct, timing | They say what a turn may do to a spider, and prove the three seconds. |
| app, controls, panel, card | They are the page. |
| input, zoom, hand | They turn events into moves of the view, and into changes to the world. |
| census, watch, reading, marks | They say what's shown of the colony and of a followed spider. |
| pacer | It says when a tick is due. |
| look/ | These are the shaders, which scene.stet draws in order. There are no images. |
| chance, geometry | They are general helpers. |

A module's tests are beside it, and the page's are in app.tests and page_tests/, by subject. Shared
helpers are in testing/, except that one which needs a module's private fields is in that module's
tests. Three files watch whole games. referee.tests works the rules out again from the list of
strands, and sets every knot, spider, grip and belly beside them on each tick. pauses.tests times
the pauses and the kicks as a viewer would, and brushing.tests notes each pluck and brush.

Those three, conduct.stet and the spec functions repeat the code's rules and numbers on purpose.
Don't merge them with the code that they check, or one slip would change both.

The page uses Stet's look, icons, tooltips, shortcuts and extra/gestures. It leaves extra/zoomable,
which enlarges an element where this has to move a camera and keep drags for its tools. It leaves
toasts too, since the news of a hunt is one line that keeps changing.
