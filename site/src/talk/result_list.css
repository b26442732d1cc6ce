h3 { font-size: 1.25rem }
.results > li { display: block; padding-block: .5rem }
.results p { margin: 0 }
.results details { margin: 0; padding: 0; border: 0 }
.results summary { padding-block: .25rem; color: var(--muted-foreground) }
