.own, .outcome { display: grid; gap: 0.7rem }
.outcome { padding-top: 1.1rem; border-top: 1px solid var(--border) }
.theirs { display: flex; align-items: center; gap: 0.5rem; min-height: 1.9rem }

.choices { display: grid; grid-template-columns: repeat(3, minmax(0, 1fr)); gap: 0.5rem }
.choices button { flex-direction: column; height: auto; padding: 0.9rem 0.2rem; font-weight: 600 }
.choices :global(svg) { width: 1.6rem; height: 1.6rem; margin: 0 }
.choices span::first-letter { text-transform: uppercase }
.choices [aria-pressed=true] { background: oklch(var(--ink) 0.11 var(--hue)); color: var(--card) }
