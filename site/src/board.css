/* A board is a chalkboard in both light and dark. Its counters get thinner as its heaps get taller. */
.board {
  --room: 21rem;
  --thickest: 2.75rem;
  --thinnest: 1.5rem;
  --widest: 7rem;
  --seam: 3px;
  --thickness: clamp(var(--thinnest), var(--room) / var(--tallest), var(--thickest));
  display: flex;
  justify-content: center;
  align-items: end;
  gap: min(4%, 2rem);
  padding: 1.75rem 1rem 1rem;
  border-radius: var(--radius);
  background: radial-gradient(ellipse at 50% 0, #2f4f52, #1b3033);
  color: #e9f1ee;
  print-color-adjust: exact;
}

.thumbnail {
  --room: 6.5rem;
  --thickest: 1rem;
  --thinnest: 0px;
  --widest: 2.75rem;
  --seam: 1.5px;
  height: 9.75rem;
  padding: 0 1rem .5rem;
  font-size: .8rem;
}

.heap { flex: 0 1 var(--widest); min-width: 0; display: grid; grid-template-columns: minmax(0, 1fr); gap: .4em; text-align: center }
.heap-size { font-weight: 600; font-variant-numeric: tabular-nums }
.pile { display: flex; flex-direction: column; gap: var(--seam) }

.counter {
  height: calc(var(--thickness) - var(--seam));
  border-radius: 99px;
  background: var(--face, #eadfc3);
  box-shadow: inset 0 calc(var(--thickness) / -7) 0 #0002;
}

.label { display: flex; justify-content: center; align-items: baseline; gap: .5em; padding-top: .3em; border-top: 2px solid #ffffff40; font-size: clamp(.95rem, 3vw, 1.25rem); white-space: nowrap }
.left { color: var(--mark) }
.heap-name { color: #b4c9c6; font-size: .8em }

[data-tone=picked] { --mark: #f7b733 }
[data-tone=winning] { --mark: #5fd69a }
[data-tone=mistake] { --mark: #ff7766 }
[data-tone=neutral] { --mark: #8db7e8 }

.marked { --face: var(--mark); translate: 0 -.5rem }
.outline { height: calc(var(--thickness) - var(--seam)); border: 1px dashed #ffffff1f; border-radius: 99px }
.just-taken { border: 2px dashed #f7b733 }

button.counter { display: block; width: 100%; min-height: 0; padding: 0; color: #3a3220; font-weight: 700; line-height: 1; text-align: center; cursor: pointer }
button.counter:focus-visible { outline: 3px solid #fff; outline-offset: 1px }

/* Pointing at a counter lights it up, along with all those on top of it. */
@media (hover: hover) {
  .counter:not(.marked):is(button:hover, :has(~ button:hover)) { --face: #f6d688 }
}

@media (prefers-reduced-motion: no-preference) {
  .counter { transition: translate .15s, background-color .15s }
}

.picker { display: grid; gap: .75rem }
.confirm-move { min-height: 3rem; font-size: 1.1rem }

/* On a phone, a tall board would push the button out of sight. */
@media (max-width: 40rem) {
  .confirm-move:enabled { position: sticky; bottom: 4.25rem; box-shadow: 0 0 0 2px var(--background) }
  .label { flex-direction: column-reverse; align-items: center; gap: 0; line-height: 1.2 }
}
