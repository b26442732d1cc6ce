/* A leader's board is read from the back of the room, so it takes the height that the window has. */
@media not (max-width: 52rem) {
  .with-sidebar { grid-template-columns: minmax(0, 1fr) 22rem }
  .projected :global(.board) { --room: calc(100dvh - 21rem); --thickest: 6rem; --thinnest: .9rem; --widest: 13rem; --seam: 5px }
  .projected :global(.label) { font-size: 2rem }
  .projected :global(.results) { font-size: 1.15rem }
  hgroup :global(p) { font-size: 1.25rem }
  .projected .headline { font-size: 2.5rem }
}

/* On a phone, a tall board needs the room more than the words above it do. */
.answering .status-card { order: 0 }
