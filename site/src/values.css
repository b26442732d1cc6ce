small { color: var(--muted-foreground); white-space: nowrap }

.nim-sum { display: flex; justify-content: safe center; align-items: center; overflow-x: auto }
.term { flex: 0 1 3.25rem; display: grid; padding: .2rem .1rem; border-radius: 6px; text-align: center; line-height: 1.25 }
.term b { font-size: 1.35rem }
.changed { background: #f7b73333 }
.sign { color: var(--muted-foreground); font-size: 1.1rem }
.binary { font-family: ui-monospace, monospace }

.strip { display: grid; grid-template-columns: repeat(auto-fill, minmax(2rem, 1fr)); gap: .25rem }
.strip > * { display: grid; gap: 0; padding: .2rem 0; line-height: 1.4rem }
.legend { grid-column: span 2 }
.strip button { width: auto; justify-content: center; border: 1px solid var(--border); border-radius: 6px; text-align: center; cursor: pointer }
.strip .zero { background: var(--muted) }
.strip [aria-pressed=true] { border-color: var(--primary); box-shadow: 0 0 0 1px var(--primary) }
