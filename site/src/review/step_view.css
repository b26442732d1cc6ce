.comparison { display: grid; grid-template-columns: repeat(auto-fit, minmax(min(20rem, 100%), 1fr)); gap: 1rem }
.comparison > .card { --gap: .6rem; margin: 0; padding: 1rem }
.comparison :global(.board) { --room: 10rem; --thickest: 1.75rem; --thinnest: 0px; --widest: 4.5rem; --seam: 2px; min-height: 14.5rem; padding-block: 1.25rem .5rem }
.comparison h3:not(.headline) { line-height: 1.5rem }
.comparison p { text-align: center }
.alternative:has(.remark) { justify-content: center; align-content: center }
.remark { max-width: 22rem; margin-inline: auto; padding-block: 1rem; text-align: center }
.remark p { color: var(--muted-foreground) }
