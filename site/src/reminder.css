.reminder { --gap: 0.8rem; padding-block: 0.9rem; border-color: var(--primary); background: var(--selected) }
.reminder > :global(svg) { width: 1.4rem; height: 1.4rem; color: var(--primary-text) }
.reminder p { flex: 1 1 14rem; max-width: none }
.reminder a { border: 1px solid var(--input); background: var(--card) }
