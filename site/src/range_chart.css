.chart { display: grid; gap: 0.55rem; direction: ltr }
.lane {
  --strong: oklch(var(--ink) 0.11 var(--hue));
  --soft: oklch(0.72 0.12 var(--hue) / 0.6);
}
.both { --hue: 65 }
.lane p { font-size: 0.95rem; overflow-wrap: anywhere }
.lane b { margin-inline-end: 0.2rem; color: var(--strong) }
.lane p span { color: var(--muted-foreground) }

.track {
  position: relative;
  height: 1.9rem;
  background: linear-gradient(var(--border), var(--border)) center / 100% 2px no-repeat;
  print-color-adjust: exact;
}
.track > * { position: absolute; top: 50%; translate: -50% -50% }

/* A range fades out on a side where it has no end. */
.track > .bar {
  --start: var(--soft);
  --end: var(--soft);
  height: 1.1rem;
  translate: 0 -50%;
  border-radius: 0.2rem;
  background: linear-gradient(to right, var(--start), var(--soft) min(3rem, 40%), var(--soft) max(100% - 3rem, 60%), var(--end));
}
.track > .open-start { --start: transparent }
.track > .open-end { --end: transparent }

.mark {
  display: grid;
  place-items: center;
  width: 1.6rem;
  height: 1.6rem;
  border: 2px solid var(--strong);
  border-radius: 50%;
  background: var(--card);
  color: var(--strong);
}
.mark :global(svg) { width: 0.9rem; height: 0.9rem; stroke-width: 3 }
.verdict-right { background: var(--strong); color: var(--card) }
.verdict-right :global(svg) { fill: currentColor }

.pin {
  width: 1.15rem;
  height: 1.15rem;
  rotate: 45deg;
  border-radius: 0.2rem;
  background: var(--primary);
  box-shadow: 0 0 0 3px var(--card);
}

.scale { position: relative; height: 2rem; border-top: 1px solid var(--input); color: var(--muted-foreground) }
.scale span { position: absolute; top: 0.45rem; translate: -50%; white-space: nowrap }
.scale span::before {
  content: "";
  position: absolute;
  inset: -0.45rem auto auto 50%;
  height: 0.4rem;
  border-left: 1px solid var(--input);
}
.scale .suggested { color: var(--primary-text); font-weight: 700 }

.legend { --strong: var(--muted-foreground); display: flex; flex-wrap: wrap; gap: 0.4rem 1rem; color: var(--strong); font-size: 0.9rem }
.legend > span { display: flex; align-items: center; gap: 0.3rem }
.legend :is(.mark, .pin) { scale: 0.8; box-shadow: none }
