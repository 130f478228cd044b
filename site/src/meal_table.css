.dish small { display: block; font-size: 0.92em }

/* The number of people has words and a note with it, so it isn't lined up as a figure. */
.meal-table :global(:is(th, td)) { text-align: start }
.meal-table :global(th button) { flex-direction: row }

.verdicts { display: grid; gap: 0.4rem; padding-block: 0.4rem }
.verdicts p { display: flex; flex-wrap: wrap; align-items: center; gap: 0.3rem; margin: 0 }
.verdict-chip { font-size: 0.9rem }
.missing { padding-inline: 0.65rem; font-size: 0.9rem }
.used { flex-basis: 100% }

/* Where there's room, each partner's verdicts line up in a column. */
@media (width >= 72rem) {
  .verdicts p { display: grid; grid-template-columns: 13rem 11.5rem 11.5rem; max-width: none }
  .verdict-chip { justify-self: start }
  .seat-second { grid-column: 3 }
}

/* On a phone a row is a card, in which the dish and the verdicts each need the whole width. */
.meal-table :global(td.wrap) { flex: 1 0 100%; grid-column: 1 / -1; font-size: 1rem }
