# Everybody Hold Still

Two thousand spiders share one sheet of silk. When an insect kicks, the pulse spreads along the
threads as blue light, and each spider that feels it clearly runs toward it. Their own footsteps,
in pink, soon drown it out, so they all stop and listen for the next. Nobody keeps time for them.

    stet run    # serves it at http://127.0.0.1:8080, for a browser that has WebGPU

- **Drop** a fly, a moth or a dragonfly. It's caught if enough spiders get hold of it in time, and
  otherwise it tears free. Its sharers glow green, and sit out the hunts until they're hungry again.
- **Tickle** the silk, by holding a finger on it, and lead the crowd about.
- **Cut** strands, and the light and the hunters have to go round. Idle spiders begin to mend a cut
  after twenty seconds, and have to start over if you cut it again.
- **Look closer** with the wheel, a pinch, or `+`, `-`, `0` and the arrows. `1` to `5` choose a
  tool.
- **With only a keyboard,** Tab to the picture. `W`, `A`, `S` and `D` then move a ring, and Space
  presses there as a pointer would.

If you leave it alone, insects blunder in by themselves.

## The rules

They're kept in whole numbers, in site/src/rules, where nothing knows where on the screen a knot is.
site/src/conduct.stet says what one turn may do to a spider. The proofs hold for any web.

**Vibration travels only along unbroken silk.** It's proved that:
- A knot's tremor is either its own or one that a whole strand has brought, and it's never fainter
  than what a whole strand brings. It never grows as it travels.
- Footsteps even out along whole strands and no others, and fade. They never start a signal.
- A still part of the web stays still if no whole strand leads out of it.
- A pluck shakes one knot, and an insect shakes only the knot that it's stuck to.
- A strand that's being mended carries nothing until it's finished.

Which knot a finger or an insect finds, that they do pluck it, which strands a stroke or an escape
cuts, and that cuts do get mended, are only tested.

**A hunting spider stops to listen whenever footsteps mask the signal.** On each tick the vibration
spreads once, and then the colony takes one turn. It's proved of every spider in that turn, by
what's really on the silk where it stands, that:
- If it's hungry and feels a signal, it hunts, unless it's already holding prey.
- If no signal that it feels is louder than the footsteps, a hunter listens and doesn't move.
- It runs if a signal is over six times as loud as the footsteps, or just louder when it's already
  running. It may wait at a knot, though, if four hunters are on the strand ahead or at its end.
- If it's rushing or strolling, its footsteps land on the nearest knot. Otherwise it makes none.

Just how clear a signal each spider waits for, and how heavy a footstep is, are only tested.

**It takes its direction only from strands that it touches.** It's proved that a spider moves only
along one whole strand that it's standing on or that's tied to its knot, starting from where it
stands. A hunter goes at most 0.54 cm in a tick, toward the end where a pulse is stronger, and only
if that pulse is louder than the footsteps. A stroller goes at most 0.12 cm, and a holder stays put.
The one exception is that a spider whose strand is cut first scrambles onto the nearer knot.

It's proved too that of several clues, a hunter takes the loudest that has room, counting a clue as
a little fainter for each hunter that's on that strand or at its far end. Nothing on any other
strand has a say, except that the claims leave a tie open.

That clues lead all the way back to a pulse's source is only tested.

**A catch is shared in whole portions that add up to its size.** It's proved that:
- What the sharers' bellies gain adds up to the catch, and differs by at most one portion.
- The sharers are the insect's holders at the moment when there were first enough of them. Whole
  silk joined each of them to it then, and no spider holds two insects.
- A catch is shared once, when its wrapping is done, and nothing else feeds a spider.
- Every portion that was shared is in a belly or has been digested.

That a hunt ever ends in a catch is only tested.

**Where the proofs stop.** They cover the world's state, for calls that return. About a hundred
indexes, sums and preconditions are checked at run time instead, and would panic if they failed.
That the page steps the world, passes on the viewer's gestures and shows the right figures is only
tested.

**Whole ticks are tested too.** site/src/referee.tests works the rules out again from the list of
strands, and sets every knot, spider, grip and belly beside them on each tick. It watches scripted
games with cuts and several insects, one of them on the full sheet, and generated ones.

**Also only tested:** that the whole colony falls still between one insect's kicks, that hunters
close in and go round cuts, escapes, mending and zooming. site/src/app.tests opens the page on a
software GPU, reads the panel, and looks in the picture for silk, dew, pulses, footsteps, spiders,
insects, portions and cuts. Nothing that's drawn is proved, and it hasn't been run on a real GPU.

    stet prove && stet test

## Choices that the brief left open

- A piece of silk that's cut right out stays where it is, so that you can maroon an insect on it.
- A hunter goes round a crowd only by a clue that it can feel over the footsteps, or else waits.
- Only hunters have to go by the silk alone. An idle spider has a rough sense of where its home is.
- A cut makes a holder let go only if it leaves no way round to the insect of about 19 cm or less.
- Once an insect has been overcome, a cut no longer frees it or changes who shares it.
- The sheet holds eight struggling insects. A ninth that sticks makes the oldest tear free.
- With several insects, the pulses overlap, and the colony may never be still all at once.

## The code

Start with site/src/world.stet, which steps the sheet, the colony and the insects on the CPU. The
shaders are in site/src/look, and scene.stet there draws them in order. There are no images.

The page uses Stet's look, icons, tooltips, shortcuts and extra/gestures. It leaves extra/zoomable,
which enlarges an element where this has to move a camera and keep drags for its tools. It leaves
toasts too, since the news of a hunt is one line that keeps changing.
