.course-mark {
  display: grid;
  flex: none;
  place-items: center;
  width: var(--mark-size, 3.2rem);
  aspect-ratio: 1;
  border-radius: 50%;
  background: oklch(var(--wash) 0.05 var(--hue));
  color: oklch(var(--ink) 0.11 var(--hue));
}
.course-mark :global(svg) { width: 52%; height: 52% }

.course-breakfast { --hue: 100 }
.course-soup { --hue: 60 }
.course-main { --hue: 32 }
.course-side { --hue: 140 }
.course-baking { --hue: 85 }
.course-dessert { --hue: 350 }
.course-other { --hue: 230 }
