@import "stet/look";

/* The build works out the page's colors from this one. `stet doc PAGE-PARTS.look` has the other settings, and the classes. */
@palette { color: #1f5c4a; gray: warm }

:root { --font-heading: "Iowan Old Style", Charter, Georgia, serif }

.problem { justify-items: center; padding: 15vh 1rem; text-align: center }
.account { max-width: 30rem }
.alert { max-width: none }
.alert.at-foot { position: fixed; z-index: 100; inset: auto 1rem 1rem; max-width: 32rem; margin-inline: auto; overflow-wrap: anywhere }

/* The screens for visitors. */
.porch { max-width: 27rem; padding-top: 10vh }
.porch > .brand {
  display: flex;
  align-items: center;
  justify-content: center;
  gap: 0.5rem;
  font: 600 1.25rem var(--font-heading);
  text-decoration: none;
}
.sign-in { width: 100%; max-width: 24rem; margin-inline: auto }
.signed-out { visibility: hidden }
.sign-in-again { width: 26rem; border: 0; background: none; box-shadow: none }
.sign-in-again[open] { display: grid; gap: 1rem }
.sign-in-again > .row { order: -1 }
.sign-in-again::backdrop { background: var(--background) }

/* A dialog may be drawn in a table's cell, and mustn't inherit that cell's alignment. */
.form-dialog { width: 30rem; text-align: start; white-space: normal }
.form-dialog:has(.review) { width: 42rem }
.form-dialog form .columns { --column-width: 10rem; --gap: 1rem }
.form-dialog [role=combobox] { width: 100% }
.form-dialog > hgroup { margin-bottom: 1.25rem }
.form-dialog h2:focus { outline: none }

/* Text that someone wrote, with their line breaks. */
.as-typed { white-space: pre-line; overflow-wrap: anywhere }

/* The one figure that a screen or a card is about, under its label. */
.headline p { margin: 0; color: var(--muted-foreground) }
.headline strong {
  font: 600 var(--headline-size, 3rem) / 1.15 var(--font-heading);
  color: var(--primary-text);
}
.headline .nothing { color: var(--muted-foreground) }

/* Amounts in a column, as on a till receipt. */
.sum { display: grid; grid-template-columns: 1fr; align-content: center; gap: 0.375rem; margin: 0 }
.sum > div { display: flex; justify-content: space-between; gap: 1rem }
.sum dt { color: var(--muted-foreground); font-size: inherit; font-weight: 400 }
.sum dd { margin: 0; font-variant-numeric: tabular-nums; white-space: nowrap }
.sum .total { padding-top: 0.375rem; border-top: 1px solid var(--input); font-weight: 600 }
.sum .total:not(:last-child) { margin-bottom: 0.625rem }
.sum .total dt { color: inherit; font-weight: inherit }
.sum .short { color: var(--destructive) }

/* The first screen. */
.house-cards {
  margin-top: 1.75rem;
  --headline-size: 2.25rem;
  display: grid;
  grid-template-columns: repeat(auto-fit, minmax(min(21rem, 100%), 1fr));
  gap: 1rem;
}
.house-cards .card > .row { margin-top: auto }
.address { color: inherit; font-weight: 600; text-decoration-color: var(--input) }
.waiting { display: grid; gap: 0.5rem; margin-block: 1.75rem; padding-bottom: 0.75rem }
.waiting [role=tabpanel] { max-height: 20rem; overflow-y: auto }
.for-you { border-inline-start: 4px solid var(--warning-mark) }
.to-transfer .shortfall { margin-top: 0.375rem; padding: 0.375rem 0.75rem }
.buttons { flex-wrap: nowrap; align-self: center; justify-content: end }

/* On a phone, a repair's three buttons need a line of their own. */
@media (width < 40rem) {
  .to-bill > li { flex-wrap: wrap; row-gap: 0.25rem }
  .to-bill > li > div:first-child { flex-basis: 100% }
  :is(.to-bill, .repairs) .buttons { flex: 1 1 auto; flex-wrap: wrap }
}

.statement select { flex: none; width: 7rem }
.statement .stats dd { font-size: 1.375rem }
