.share { display: inline-grid; grid-template-columns: 7rem 2.75rem; align-items: center; text-align: end }
.track { display: flex; height: .5rem; border-radius: 99px; background: var(--border); overflow: hidden }
.track span { background: var(--winning) }
