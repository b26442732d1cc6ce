.overview { display: grid; grid-template-columns: minmax(0, 1fr) 18rem; gap: 1rem 2rem; align-items: center; padding: 1rem }
.overview > * { --gap: .75rem; margin: 0 }
.summary p { margin: .15rem 0 0; color: var(--muted-foreground) }
.stepper { display: flex; flex-wrap: wrap; align-items: center; gap: .5rem }
.stepper > .row { flex: 1 1 14rem; margin-inline-start: .5rem; row-gap: .15rem }
.stepper h2 { font-size: 1.15rem }

@media (max-width: 52rem) {
  .overview { grid-template-columns: minmax(0, 1fr) }
  .stepper h2 { font-size: 1rem }
}
