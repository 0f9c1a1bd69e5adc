# Everybody Hold Still

Two thousand spiders share one sheet of silk. When an insect kicks, the pulse spreads along the
threads as blue light, and each spider that feels it clearly runs toward it. Their own footsteps,
in pink, soon drown it out, so they all stop and listen for the next. Nobody keeps time for them.

    stet run    # serves it at http://127.0.0.1:8080, for a browser that has WebGPU

- **Drop** a fly, a moth or a dragonfly. It's caught if enough spiders get hold of it in time, and
  otherwise it tears free. Its sharers glow green, and sit out the hunts until they're hungry again.
- **Tickle** the silk, by holding a finger on it, and lead the crowd about.
- **Cut** strands, and the light and the hunters have to go round. Idle spiders begin to mend a cut
  after twenty seconds.
- **Look closer** with the wheel, a pinch, or `+`, `-`, `0` and the arrows. `1` to `5` choose a tool.

If you leave it alone, insects blunder in by themselves.

## The rules

They're kept in whole numbers, in site/src/rules, where nothing knows where on the screen a knot is.

**Vibration travels only along unbroken silk.** This is proved of each tick's spreading, for any web:
- A knot's tremor is either its own or one that a whole strand has brought, and it's never fainter
  than what a whole strand brings.
- Footsteps get no louder at a knot, unless a whole strand joins it to one where they're as loud.
- A still part of the web stays still if no whole strand leads out of it.

That the viewer's stroke cuts the strands that it crosses, and that footsteps are heard at all, are
only tested.

**A hunting spider stops to listen whenever footsteps mask the signal.** It's proved that a hungry
spider that feels a signal hunts, unless it's already holding prey, and that a hunter whose signal is
no louder than the footsteps listens and doesn't move. It's also proved that the decision is to run
whenever a clue is clear and there's room to follow it. That each spider is handed its own feeling
on each tick, and acts on a decision to run, is only tested.

**It takes its direction only from strands that it touches.** It's proved that every clue is a whole
strand that the spider is standing on or that's tied to its knot, and that a hunter moves only along
a clue. The one exception is that a spider whose strand is cut scrambles onto the nearer knot. That
a clue points back toward the source of a pulse is only tested.

**A catch is shared in whole portions that add up to its size.** It's proved that the shares add up,
differ by at most one, and go to nobody but the sharers, and that every portion that was shared is
in a belly or has been digested. That the sharers are the spiders who overcame the insect, and that
it's shared just once, are only tested.

**Also only tested:** that the whole colony falls still between one insect's kicks, that hunters
close in and go round cuts, escapes, mending and zooming. site/src/app.tests opens the page on a
software GPU, reads the panel, and looks in the picture for silk, dew, pulses, footsteps, spiders,
insects, portions and cuts. Nothing that's drawn is proved, and it hasn't been run on a real GPU.

    stet prove && stet test

## Choices that the brief left open

- A piece of silk that's cut right out stays where it is, so that you can maroon an insect on it.
- Once an insect has been overcome, a cut no longer frees it or changes who shares it.
- The sheet holds eight struggling insects. A ninth makes the oldest tear free.
- With several insects, the pulses overlap, and the colony may never be still all at once.

## The code

Start with site/src/world.stet, which steps the sheet, the colony and the insects on the CPU. The
shaders are in site/src/look, and scene.stet there draws them in order. There are no images.

The page uses Stet's look, icons, tooltips, shortcuts and extra/gestures. It leaves extra/zoomable,
which enlarges an element where this has to move a camera and keep drags for its tools. It leaves
toasts too, since the news of a hunt is one line that keeps changing.
