.seats { display: grid; grid-template-columns: repeat(auto-fit, minmax(9rem, 1fr)); gap: .25rem }
.seat { display: flex; align-items: center; gap: .6rem; padding: .4rem .5rem; border: 2px solid transparent; border-radius: var(--radius); font-weight: 600; overflow-wrap: anywhere }
.seat small { display: block; font-weight: 400 }
.to-move { border-color: #f7b733; background: #f7b7331f }

.moves { max-height: 13rem; margin: 0; padding-inline-start: 2.25em; overflow-y: auto; line-height: 1.8 }
.moves:empty { display: none }
.moves li::marker { color: var(--muted-foreground) }

/* On a phone, this card is above the board, so it has to be short. */
@media (max-width: 52rem) {
  .status-card { --gap: .4rem; padding: .75rem 1rem }
  .seats { display: none }
}

@media not (max-width: 52rem) {
  .players { display: none }
}
