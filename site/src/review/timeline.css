.timeline { display: flex; line-height: 32px }
.lanes { flex: none; display: grid; max-width: 22%; padding-inline-end: .75rem; font-weight: 600 }
.lanes span { overflow: hidden; white-space: nowrap; text-overflow: ellipsis }
.lanes .muted { font-weight: 400 }

button { container-type: inline-size; flex: 1 1 0; min-width: 0; display: flex; flex-direction: column; align-items: center; gap: 0; padding: 0; border-radius: 6px; color: var(--muted-foreground); line-height: inherit; cursor: pointer }
button:hover { background: var(--muted) }
button[aria-current] { color: var(--foreground); font-weight: 700 }
button[aria-current] svg { border-radius: 6px; background: var(--muted); box-shadow: inset 0 0 0 2px var(--foreground) }
button.slip { color: var(--mistake); font-weight: 700 }

svg { width: 100%; height: 64px; overflow: visible }
path { fill: none; stroke: var(--winning); stroke-width: 5px; stroke-linecap: round; vector-effect: non-scaling-stroke }
.slip path { stroke: var(--mistake) }

/* A long match has no room to number every move. */
@container (width < 1.1rem) {
  button:not([aria-current]) span { color: transparent }
}
