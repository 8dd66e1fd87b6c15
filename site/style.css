@import "stet/look";

@palette { color: #f2b45c; gray: cool }

:root {
  --font-heading: "Iowan Old Style", "Palatino Linotype", Georgia, serif;
  --radius: 10px;
  --night: #111f31;
  --slate: #1c2f46;
  --line: #2c425c;
  --paper: #f6eddc;
  --mist: #a9bbcd;
  --above: #ffcb70;
  --below: #84ecdc;
}

.game {
  display: grid;
  grid-template: "intro stage" auto "ledger stage" minmax(0, 1fr) "ledger tray" auto / 22rem minmax(0, 1fr);
  height: 100dvh;
  min-height: 36rem;
  background: var(--night);
  color: var(--paper);
}

:where(.game) button:not(.plain, .primary, .danger) { background: var(--line); color: var(--paper) }
:where(.game) button:not(.plain, .primary, .danger):hover:enabled { background: #3b5675 }
dialog, .toast { border: 1px solid var(--line); background: var(--night); color: var(--paper) }

/* The title and the level's brief */

.intro { grid-area: intro; display: grid; gap: 0.6rem; padding: 1.1rem 1.25rem 0.9rem }
.intro h1 {
  margin-bottom: 0.9rem;
  color: var(--above);
  font-size: 1.45rem;
  line-height: 0.85;
  -webkit-box-reflect: below 0 linear-gradient(transparent 10%, rgb(0 0 0 / 0.35));
}
.intro h2 { margin: 0.5rem 0 0; font: 700 1.35rem var(--font-heading) }
/* A friend's title may have any spaces, or none, and marks that are piled high. */
bdi { white-space: pre-wrap; overflow-wrap: anywhere }
:has(> bdi) { overflow: hidden }
.intro p { color: var(--mist); font-size: 0.9rem; line-height: 1.45 }
.intro input { background: var(--slate); color: var(--paper) }
.intro [role="alert"] { color: var(--above) }
.intro > button { justify-self: start }

/* The town */

.stage { grid-area: stage; position: relative; min-height: 0 }
.viewport { position: absolute; inset: 0 }
#town { display: block; width: 100%; height: 100%; cursor: pointer; touch-action: manipulation }
#town:focus-visible { outline-offset: -3px }

/* Notices go beside the town, where they take none of its clicks. */
.toasts { --toasts-inset: auto auto 0.5rem 0.5rem }
/* The notice of a failed save has its own Dismiss. */
.toast button ~ :is(kbd, .toast-dismiss) { display: none }

/* The tools */

.tray { grid-area: tray; display: grid; gap: 0.45rem; padding: 0.8rem 0.75rem 0.55rem }
.tools { display: flex; flex-wrap: wrap; justify-content: center; gap: 0.5rem }
.tool {
  position: relative;
  display: flex;
  flex-direction: column-reverse;
  align-items: center;
  gap: 0.2rem;
  width: 4.2rem;
  padding: 0.45rem 0 0.25rem;
  border: 2px solid transparent;
  border-radius: var(--radius);
  background: var(--line);
  font-size: 0.75rem;
}
button.tool:hover { border-color: var(--mist) }
.tool[aria-pressed="true"] { border-color: var(--above); background: #48607d }
.tool canvas, .tool svg { width: 2.2rem; height: 2.2rem }
.tool svg { padding: 0.3rem }
.stock {
  position: absolute;
  inset: -0.5rem -0.4rem auto auto;
  min-width: 1.3rem;
  padding: 0 0.25rem;
  border-radius: 1rem;
  background: var(--above);
  color: var(--night);
  font-weight: 700;
  line-height: 1.3rem;
  text-align: center;
}
.stock.spent { background: var(--slate); color: var(--mist) }
.pile { display: grid; gap: 0.2rem; width: 4.2rem }
.pile .tool { width: auto; background: var(--slate) }
.pile select { min-width: 0; padding-inline: 0; border-color: transparent; background: var(--line); color: var(--paper); font-size: 0.75rem; text-align: center; appearance: none; cursor: pointer }
.advice { color: var(--mist); font-size: 0.85rem; text-align: center }
.advice strong { color: var(--above) }

/* The stars and the score */

.ledger { grid-area: ledger; display: flex; flex-direction: column; gap: 0.8rem; padding: 0 1.25rem 1rem; overflow-y: auto }
.ledger > * { flex: none }
.goals { display: grid; gap: 0.2rem; margin: 0; padding: 0.65rem 0.8rem; border-radius: var(--radius); background: var(--slate) }
.goals li { display: flex; align-items: center; gap: 0.55rem; margin: 0; font-size: 0.88rem }
.goals small { color: var(--mist) }
.star { color: var(--mist); font-size: 1.25rem; line-height: 1.2 }
.met .star { color: var(--above); animation: pop 0.5s }
@keyframes pop { 40% { transform: scale(1.7) rotate(20deg) } }

.ledger table { font-size: 0.85rem }
.ledger :is(th, td) { height: auto; padding: 0.35rem 0.3rem; border-color: var(--line); background: none; line-height: 1.2 }
.ledger td small { display: block; color: var(--below); font-size: 0.72rem }
.mark { display: inline-block; width: 2.3rem; border: 1px dashed #5f7793; border-radius: 1rem; color: var(--mist); font-size: 0.75rem; line-height: 1.5; text-align: center }
.mark.reached { border-color: transparent; background: var(--above); color: var(--night); font-weight: 700 }
.below .mark.reached { background: var(--below) }
.score { position: sticky; bottom: -1rem; padding-block: 0.3rem; background: var(--night); color: var(--mist); text-align: end }
.score strong { color: var(--paper); font: 700 1.8rem/1 var(--font-heading) }

/* What floats over the sky and the puddle, in the room that camera.stet leaves for it. That
   room is in pixels, so these only grow with the browser's font for as long as they fit in it. */

/* A rem at the browser's usual font size. Gaps and margins go by this, so they never grow. */
.stage { --fixed-rem: 16px }

.controls {
  --side: min(2rem, 44px);
  position: absolute;
  inset: calc(0.5 * var(--fixed-rem)) calc(0.6 * var(--fixed-rem)) auto auto;
  display: flex;
  gap: calc(0.3 * var(--fixed-rem));
  max-width: calc(100% - 12px);
  font-size: min(1em, max(var(--fixed-rem), 5vw));
}
.controls button { flex: none; min-height: var(--side); font-size: 1em }
.controls .icon { flex: 0 1 auto; width: var(--side); min-width: 30px }
.banner {
  position: absolute;
  inset: auto 0 calc(0.3 * var(--fixed-rem));
  display: flex;
  align-items: center;
  gap: calc(0.7 * var(--fixed-rem));
  width: fit-content;
  max-width: 97%;
  margin: auto;
  padding: calc(0.25 * var(--fixed-rem)) calc(0.3 * var(--fixed-rem));
  padding-left: var(--fixed-rem);
  border: 1px solid var(--above);
  border-radius: 0.9rem;
  background: var(--night);
  font-size: min(0.9rem, max(0.9 * var(--fixed-rem), 3vw));
  animation: rise 0.4s;
}
.banner button { min-height: min(1.625rem, 36px); font-size: 0.95em }
@media (pointer: coarse) {
  .controls { --side: 44px }
  .banner button { min-height: 36px }
}
@keyframes rise { from { opacity: 0 } }
.earned { color: var(--above); letter-spacing: 0.1em; white-space: nowrap }

/* The help, a link to copy by hand, and the gallery of puzzles */

.help p { margin-top: 0.7rem; color: var(--mist) }
.uncopied p { margin-block: 0.7rem; color: var(--mist) }
.uncopied textarea { width: 100%; max-height: none; background: var(--slate); color: var(--paper); resize: none; word-break: break-all }
.gallery { width: min(62rem, 94vw); max-width: none }
.cards { display: grid; grid-template-columns: repeat(auto-fill, minmax(8.2rem, 1fr)); gap: 0.7rem; margin-top: 1rem }
.cards .plain { display: grid; align-content: start; gap: 0.2rem; padding: 0 0 0.4rem; overflow: hidden; border: 2px solid transparent; border-radius: var(--radius); background: var(--slate); font-size: 0.78rem; text-align: center }
.cards .plain:hover { border-color: var(--mist) }
.cards .plain[aria-current="true"] { border-color: var(--above) }
.cards canvas { width: 100%; background: linear-gradient(#9a9ec4, #fbcfa6 50%, #256276 50%, #0f2747) }
.friends { margin-top: 1.4rem; outline: none }
.friends > p { margin-top: 0.4rem; color: var(--mist) }
.received { display: grid; grid-template: 1fr auto / minmax(0, 1fr); gap: 0.3rem }
dialog.confirm { overflow-wrap: anywhere }

/* Beside the sidebar, a second row of the maker's piles would leave too little for the town. */
@media (width > 52rem) {
  .tools:has(.pile) { flex-wrap: nowrap; gap: 0.3rem; min-width: 0 }
}

/* A phone has one column, and scrolls. */

@media (max-width: 52rem) {
  .game { grid-template: "intro" auto "stage" max(26rem, 55dvh) "tray" auto "ledger" 1fr / minmax(0, 1fr); height: auto; min-height: 100dvh }
  .intro { gap: 0.4rem; padding: 0.8rem 1rem }
  .intro h1 { margin-bottom: 0.5rem; font-size: 1.2rem }
  .intro h2 { font-size: 1.1rem }
  .intro p { font-size: 0.83rem }
  .ledger { padding-inline: 0.6rem }

  /* There's no room beside the town here, so notices go over the title. Of those that go by
     themselves, only the newest shows. */
  .toasts { --toasts-inset: 0.5rem auto auto 0.5rem }
  .toast:not(:first-child, [data-kind="error"]) { display: none }
}

/* A friend's puzzle has six buttons in a row, and its card comes after twelve others. */
@media (max-width: 23rem) {
  .controls { gap: calc(0.2 * var(--fixed-rem)) }
  .controls button:not(.icon) { padding-inline: calc(0.5 * var(--fixed-rem)) }
  .cards { grid-template-columns: repeat(2, minmax(0, 1fr)) }
}

@media (prefers-reduced-motion: reduce) {
  .met .star { animation: none }
}
