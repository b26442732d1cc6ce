/* A board is a chalkboard in both light and dark. Its counters get thinner as its heaps get taller. */
.board {
  --room: 21rem;
  --thickest: 2.75rem;
  --thinnest: 1.5rem;
  --widest: 7rem;
  --seam: 3px;
  --thickness: clamp(var(--thinnest), var(--room) / var(--tallest), var(--thickest));
  display: flex;
  justify-content: center;
  align-items: end;
  gap: min(4%, 2rem);
  padding: 1.75rem 1rem 1rem;
  border-radius: var(--radius);
  background: radial-gradient(ellipse at 50% 0, #2f4f52, #1b3033);
  color: #e9f1ee;
  print-color-adjust: exact;
}

.thumbnail {
  --room: 6.5rem;
  --thickest: 1rem;
  --thinnest: 0px;
  --widest: 2.75rem;
  --seam: 1.5px;
  height: 9.75rem;
  padding: 0 1rem .5rem;
  font-size: .8rem;
}

.heap { flex: 0 1 var(--widest); min-width: 0; display: grid; gap: .4em; text-align: center }
.heap-size { font-weight: 600; font-variant-numeric: tabular-nums }
.pile { display: flex; flex-direction: column; gap: var(--seam) }

.counter {
  height: calc(var(--thickness) - var(--seam));
  border-radius: 99px;
  background: var(--face, #eadfc3);
  box-shadow: inset 0 calc(var(--thickness) / -7) 0 #0002;
}
