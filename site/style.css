@import "stet/look";

@palette { color: #4fd6e0; gray: cool; }

html, body { margin: 0; height: 100%; overflow: hidden; background: #03070d; }
main { color: #d5e4ee; background: none; user-select: none; -webkit-user-select: none; }
canvas { position: fixed; inset: 0; width: 100%; height: 100%; touch-action: none; cursor: crosshair; }

/* The ring shows that the canvas has the focus. */
canvas:focus-visible { outline: none; }
.ring { position: fixed; z-index: 1; width: 2rem; height: 2rem; translate: -50% -50%; border: 2px solid #fff; border-radius: 50%; box-shadow: 0 0 0 2px #000a; pointer-events: none; }

/* Words float over the picture, and let presses through to it. */
header, footer, .notice { position: fixed; pointer-events: none; text-shadow: 0 0 6px #000, 0 1px 2px #000; }

header { inset: 0.5rem 0.6rem auto; display: flex; justify-content: space-between; align-items: start; gap: 0.4rem; }
header p, header ul { margin: 0; font-size: 0.8rem; color: #b3c5d3; }

/* This is dark enough for the faintest words to be read over pure white, as a moth's wing can be. */
header > *, .hint { background: #050b13d9; }
header > * { padding: 0.4rem 0.6rem; border-radius: 14px; }
h1 { margin: 0; font: italic 400 1.6rem/1.2 Georgia, "Times New Roman", serif; letter-spacing: 0; }
.signal { color: #7df3fa; }
.footsteps { color: #f58ad0; }

.census { display: grid; grid-template-columns: 100%; gap: 0.15rem; width: 19rem; font-variant-numeric: tabular-nums; text-align: right; }
.census ul { display: grid; grid-template-columns: 1fr 1.15fr 0.8fr; padding: 0; list-style: none; white-space: nowrap; }
.census svg { width: 100%; height: 1.6rem; fill: #ff7a3355; stroke: #ff9a55; mask-image: linear-gradient(to right, transparent, #000 40%); }
.census polygon { vector-effect: non-scaling-stroke; }
.census .phase { font: italic 1rem/1.2 Georgia, "Times New Roman", serif; }
.census .phase-rush, .running { color: #ff9a66; }
.census .phase-still, .census .phase-hunters_still, .listening { color: #ecc27c; }
.fed { color: #cfe86a; }

footer { inset: auto 0.5rem 0.75rem; display: grid; gap: 0.4rem; justify-items: center; }
.hint { margin: 0; padding: 0.1rem 0.7rem; border-radius: 0.8rem; text-align: center; font-size: 0.8rem; }
.notice { inset: 45% 1rem auto; text-align: center; }

.tools, .followed {
  border: 1px solid #ffffff1c;
  border-radius: 14px;
  background: #050b13f0;
  pointer-events: auto;
  text-shadow: none;
}
.tools { display: flex; gap: 2px; padding: 4px; }
footer button { border-radius: 10px; color: #a9bdcc; }
footer button[aria-pressed="true"] { background: #4fd6e026; color: #8ff3fa; }

/* Each part of the card has a size of its own, so that nothing moves as the words change. */
.followed { box-sizing: border-box; display: grid; grid-template-columns: 100%; gap: 0.3rem; width: min(21rem, 100%); padding: 0.55rem 0.7rem 0.3rem; font-size: 0.8rem; line-height: 1.25; }
.followed ul { display: grid; grid-template-columns: 33% 42% 25%; margin: 0; padding: 0; list-style: none; white-space: nowrap; font-variant-numeric: tabular-nums; }
.followed li:last-child { text-align: right; }
.followed svg { width: 100%; height: 3.2rem; overflow: visible; background: #ffffff0a; fill: none; }
.followed polyline { stroke: currentColor; stroke-width: 1.5; stroke-linejoin: round; vector-effect: non-scaling-stroke; }
.followed path { stroke: currentColor; opacity: 0.35; }
.followed p { display: grid; align-items: center; height: 2.4em; margin: 0; font: italic 0.9rem/1.2 Georgia, "Times New Roman", serif; }
.followed .buttons { display: flex; gap: 2px; margin: 0 -0.4rem; }
.followed button { flex: 1; padding-inline: 0; font-size: inherit; }

/* The card sits on top of the tools in a tall window, and to the left in a wide one. */
@media (orientation: landscape) {
  .followed { position: fixed; top: 5rem; left: 0.6rem; width: min(21rem, 50%); }
}

/* There it leaves room for the panel, which is wider from this size up. */
@media (orientation: landscape) and (width > 640px) {
  .followed { max-width: calc(100% - 20.6rem); }
}

/* The sizes below were measured in Chromium, in pixels, and page_tests/layout.tests tries the
   tightest. In a wide window the card ends 256 from the top. The tools take 72 at the bottom, with
   the gap over them, and each of the two hints takes 28 more.

   All that needs 384. The trace is lowered from a round 420, which takes in a phone on its side,
   and the card then ends at 236. */
@media (max-height: 420px) {
  .followed svg { height: 2rem; }
}

/* That card and the tools need 236 + 72, or about 310. A lower trace still gets them into 300. */
@media (max-height: 310px) {
  .followed svg { height: 1.25rem; }
}

/* One hint fits under the card from 236 + 72 + 28 = 336, and both from 364. Below that they go
   beside it if there's room, and otherwise they're left out, the keyboard's first. The card and the
   longest hint are about 775 wide with their margins, and 840 leaves some over for other fonts. */
@media (height < 364px) and (width >= 840px) {
  .hint:has(~ .followed) { margin-left: 21.5rem; }
}

@media (height < 364px) and (width < 840px) {
  .hint:has(~ .hint ~ .followed) { display: none; }
}

@media (height < 336px) and (width < 840px) {
  .hint:has(~ .followed) { display: none; }
}

@media (max-width: 640px) {
  header { inset: 0.25rem 0.25rem auto; gap: 0.25rem; }
  header > * { padding: 0.25rem 0.5rem; }
  h1 { font-size: 1rem; }
  header p, header ul { font-size: 0.68rem; }
  .census { flex: none; width: 13.5rem; }
  .census svg { height: 1rem; }
  .tools button { flex-direction: column; gap: 2px; height: auto; padding: 6px min(8px, 1.6vw); font-size: 0.7rem; }
  .followed { font-size: 0.75rem; }
}
