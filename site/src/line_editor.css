.line { display: flex; flex: 1; flex-wrap: wrap; align-items: start; gap: 0.5rem; min-width: 0 }
.amount, .unit { flex: 1 1 5.8rem; min-width: 0 }
.name { flex: 12 1 12rem; min-width: 0 }
.line div > * { width: 100% }
.line label { padding: 0.4rem 0.3rem }
.line button { margin-inline-start: auto }
.unscaled, .renaming { flex-basis: 100% }
textarea { min-height: 11rem }

/* An amount's field is narrow, so its message runs on under the unit. */
.line .amount > :global(.field-error) { display: block; width: 200%; max-width: none }
