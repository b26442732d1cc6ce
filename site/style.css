@import "stet/look";

@palette { color: #1f6a70; gray: warm }

:root { --font-heading: "Iowan Old Style", "Palatino Linotype", Palatino, Charter, Georgia, serif }

/* A grid of cards, each with a picture, some words and perhaps a row of buttons. */
.cards { display: grid; grid-template-columns: repeat(auto-fill, minmax(17rem, 1fr)); gap: 1.25rem; padding: 0; list-style: none }
.cards:empty { display: none }
.cards > .card { display: grid; grid-template: auto 1fr / minmax(0, 1fr); gap: .9rem; margin: 0; padding: .9rem; overflow-wrap: anywhere }
.cards h2 { font-size: 1.25rem }
.rule { font-weight: 600; color: var(--primary-text) }
.short-form { max-width: 30rem }

/* A label that stands in for the checkbox inside it. */
.chip-choice { position: relative; display: flex; justify-content: center; align-items: center; padding: .5rem; border: 1px solid var(--border); border-radius: var(--radius); cursor: pointer }
.chip-choice input { position: absolute; inset: 0; width: 100%; height: 100%; margin: 0; opacity: 0; cursor: inherit }
.chip-choice:has(:checked) { border-color: var(--primary); background: var(--primary); color: var(--primary-foreground) }
.chip-choice:has(:focus-visible) { outline: 2px solid var(--ring); outline-offset: 2px }

.sign-in { width: 100%; max-width: 24rem; margin-inline: auto }
.signed-out { visibility: hidden }
.sign-in-again { width: 26rem; border: 0; background: none; box-shadow: none }
.sign-in-again[open] { display: grid; gap: 1rem }
.sign-in-again > .row { order: -1 }
.sign-in-again::backdrop { background: var(--background) }
fieldset[name=code] { display: contents }
