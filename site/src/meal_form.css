.unit { padding-inline-end: 0.6rem; color: var(--muted-foreground) }
