.share { display: inline-grid; grid-template-columns: 7rem 2.75rem; align-items: center; text-align: end }
.track { display: flex; height: .5rem; border-radius: 99px; background: var(--border); overflow: hidden }
.track span { background: var(--winning) }

/* So that all the columns fit on a tablet. */
@media (max-width: 64rem) {
  .share { grid-template-columns: 3rem 2.75rem }
  .progress :global(thead button) { white-space: normal; line-height: 1.15; text-align: end }
  .progress :global(thead th:not(:first-child)) { padding-inline-start: 0 }
}
