.welcome {
  display: grid;
  align-content: center;
  gap: 2rem 4rem;
  max-width: 68rem;
  min-height: 100dvh;
  margin-inline: auto;
  padding: 2rem 1.2rem;
}
h1 { display: flex; align-items: center; gap: 0.4em; font-size: clamp(2rem, 6vw, 3.4rem) }
h1 :global(svg) { width: 1em; height: 1em; color: var(--primary-text) }
hgroup p { margin-top: 0.7rem; font-size: 1.2rem }

@media (width >= 56rem) {
  .welcome { grid-template-columns: minmax(0, 1fr) 24rem }
  .entrance { grid-row: span 2; align-self: center }
}
