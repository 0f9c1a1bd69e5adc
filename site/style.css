@import "stet/look";

@palette { color: #4fd6e0; gray: cool; }

html, body { margin: 0; height: 100%; overflow: hidden; background: #03070d; }
main { color: #d5e4ee; background: none; user-select: none; -webkit-user-select: none; }
canvas { position: fixed; inset: 0; width: 100%; height: 100%; touch-action: none; cursor: crosshair; }

/* Words float over the picture, and let presses through to it. */
footer, .notice { position: fixed; pointer-events: none; text-shadow: 0 0 6px #000, 0 1px 2px #000; }

footer { inset: auto 0.5rem 0.75rem; display: grid; gap: 0.4rem; justify-items: center; }
.hint { margin: 0; text-align: center; font-size: 0.85rem; }
.notice { inset: 45% 1rem auto; text-align: center; }

.tools {
  display: flex;
  gap: 2px;
  padding: 4px;
  border: 1px solid #ffffff1c;
  border-radius: 14px;
  background: #050b13d9;
  pointer-events: auto;
  text-shadow: none;
}
.tools button { border-radius: 10px; color: #a9bdcc; }
.tools button[aria-pressed="true"] { background: #4fd6e026; color: #8ff3fa; }

@media (max-width: 640px) {
  .tools button { flex-direction: column; gap: 2px; height: auto; padding: 6px 8px; font-size: 0.7rem; }
}
