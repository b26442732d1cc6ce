/* A leader's board is read from the back of the room, so it takes the height that the window has. */
@media not (max-width: 52rem) {
  .with-sidebar { grid-template-columns: minmax(0, 1fr) 22rem }
  .projected :global(.board) { --room: calc(100dvh - 21rem); --thickest: 6rem; --thinnest: .9rem; --widest: 13rem; --seam: 5px }
  .projected :global(.label) { font-size: 2rem }
  .projected .status-card { font-size: 1.15rem }
  .projected .headline { font-size: 2.5rem }
}
