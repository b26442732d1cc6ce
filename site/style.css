@import "stet/look";

@palette { color: #1f6a70; gray: warm }

:root {
  --font-heading: "Iowan Old Style", "Palatino Linotype", Palatino, Charter, Georgia, serif;
  --winning: light-dark(#187a4b, #5fd69a);
  --mistake: light-dark(#c8321f, #ff7766);
}

/* A grid of cards, each with a picture, some words and perhaps a row of buttons. */
.cards { display: grid; grid-template-columns: repeat(auto-fill, minmax(17rem, 1fr)); gap: 1.25rem; padding: 0; list-style: none }
.cards:empty { display: none }
.cards > .card { display: grid; grid-template: auto 1fr / minmax(0, 1fr); gap: .9rem; margin: 0; padding: .9rem; overflow-wrap: anywhere }
.cards h2 { font-size: 1.25rem }
.rule { font-weight: 600; color: var(--primary-text) }
.spread { justify-content: space-between }
.labeled { display: grid; gap: .35rem }
.labeled input:not(.multi-select *) { width: 100% }
dialog { text-align: start; white-space: normal } /* One may be drawn inside a table's cell. */
.short-form { max-width: 30rem }

.headline { font-family: var(--font-heading); font-size: 1.6rem; line-height: 1.2; overflow-wrap: anywhere }

/* Notices stay in view, since a challenge can be sent or come while the page is scrolled. */
.notices { position: sticky; top: 3.75rem; z-index: 2; display: grid; gap: .5rem; max-height: 45dvh; overflow-y: auto }
.notices:not(:has(.notice)) { display: none }
.notices:not(:has(.notice)) + *, .notices:not(:has(.notice)) + title + * { margin-top: 0 }
.notice { display: flex; flex-wrap: wrap; align-items: center; gap: .5rem; padding: .6rem .75rem .6rem 1rem; border: 1px solid #f7b733; border-radius: var(--radius); background: color-mix(in srgb, #f7b733 16%, var(--background)) }
.notice p { flex: 1 1 16rem; max-width: none; margin: 0 }

/* A board, with cards down its side. On a phone, the card that says whose turn it is comes first. */
.with-sidebar { display: grid; grid-template-columns: minmax(0, 1fr); gap: 1rem 1.25rem; align-items: start }
.with-sidebar > * { margin: 0 }

@media (max-width: 52rem) {
  .status-card { order: -1 }
}

@media not (max-width: 52rem) {
  .with-sidebar { grid-template: auto 1fr / minmax(0, 1fr) 19rem }
  .with-sidebar > :first-child { grid-row: span 2 }
}

/* A label that stands in for the checkbox inside it. */
.chip-choice { position: relative; display: flex; justify-content: center; align-items: center; padding: .5rem; border: 1px solid var(--border); border-radius: var(--radius); cursor: pointer }
.chip-choice input { position: absolute; inset: 0; width: 100%; height: 100%; margin: 0; opacity: 0; cursor: inherit }
.chip-choice:has(:checked) { border-color: var(--primary); background: var(--primary); color: var(--primary-foreground) }
.chip-choice:has(:focus-visible) { outline: 2px solid var(--ring); outline-offset: 2px }

.doorway { padding-block: 2.5rem }
.welcome { max-width: 26rem; margin-inline: auto; padding: 3rem 1rem }
.sign-in { width: 100%; max-width: 24rem; margin-inline: auto }
.signed-out { visibility: hidden }
.sign-in-again { width: 26rem; border: 0; background: none; box-shadow: none }
.sign-in-again[open] { display: grid; gap: 1rem }
.sign-in-again > .row { order: -1 }
.sign-in-again::backdrop { background: var(--background) }
fieldset[name=code] { display: contents }
