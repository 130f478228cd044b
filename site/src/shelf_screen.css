.invitation { background: var(--selected) }

.cover {
  position: relative;
  display: flex;
  align-items: center;
  gap: 1rem;
  border-inline-start: 0.6rem solid var(--primary);
}
.cover > :global(svg) { width: 2rem; height: 2rem; color: var(--primary-text) }
.cover > div { flex: 1 }
.cover a { color: inherit; text-decoration: none }
.cover a::after { content: ""; position: absolute; inset: 0 }
.cover button { position: relative }
