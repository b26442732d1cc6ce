.overview { display: grid; grid-template-columns: minmax(0, 1fr) 18rem; gap: 1rem 2rem; align-items: center; padding: 1rem }
.working { display: grid; grid-template-columns: 21rem minmax(0, 1fr); gap: 1.5rem 2.5rem; align-items: start; padding: 1rem }
:is(.overview, .working) > * { --gap: .75rem; margin: 0 }
.summary p { margin: .15rem 0 0; color: var(--muted-foreground) }
.stepper { display: flex; flex-wrap: wrap; align-items: center; gap: .5rem }
.stepper > .row { flex: 1 1 14rem; margin-inline-start: .5rem; row-gap: .15rem }
.stepper h2 { font-size: 1.15rem }

@media (max-width: 52rem) {
  .overview, .working { grid-template-columns: minmax(0, 1fr) }
  .stepper h2 { font-size: 1rem }
}
