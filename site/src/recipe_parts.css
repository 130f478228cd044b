.stack { --gap: 0.8rem }

.lines { margin-inline: -0.6rem; padding: 0; list-style: none }
.lines li {
  display: grid;
  grid-template-columns: 6.2rem minmax(0, 1fr);
  gap: 0.6rem;
  padding: 0.45rem 0.6rem;
  overflow-wrap: anywhere;
}
.lines :global(small) { display: block }
.lines .adjusting { margin-block: 0.2rem; border-radius: 0.5rem; background: var(--selected) }
.adjusting b { color: var(--primary-text) }

.method { display: grid; gap: 0.9rem; padding: 0; list-style: none; counter-reset: step }
.method li { display: grid; grid-template-columns: 2rem minmax(0, 1fr); align-items: baseline }
.method li::before {
  content: counter(step);
  counter-increment: step;
  color: var(--primary-text);
  font: bold 1.4rem var(--font-heading);
}
