@import "stet/look";

@palette { color: #b5451f; gray: warm }

/* The text and the controls are larger than usual, for older eyes and a tablet on the counter. */
:root {
  --font-size: 17px;
  --spacing: 4.5px;
  --radius: 0.7rem;
  --font-heading: "Iowan Old Style", "Palatino Linotype", Palatino, Georgia, "Liberation Serif", serif;
  --paper: #fcf8f1;

  /* The lightness of a colored surface, and of what's written on it. */
  --wash: 0.92;
  --ink: 0.45;
}

@media screen and (prefers-color-scheme: dark) {
  :root { --paper: var(--sidebar); --wash: 0.35; --ink: 0.84 }
}

body { background: var(--paper) }
h1 { font-size: clamp(1.9rem, 5vw, 2.6rem); line-height: 1.15 }
h2, h3 { font-family: var(--font-heading); font-size: 1.55rem; line-height: 1.2 }
h1, h2, h3 { overflow-wrap: anywhere }
.list > li { align-items: center }
article.card p { margin: 0 }
.apart { justify-content: space-between }
.columns { align-items: start }

.brand { min-width: 0; font-family: var(--font-heading); font-size: 1.3rem }
.brand span { overflow: hidden; text-overflow: ellipsis; white-space: nowrap }

/* A form that has one field, with its button beside it. */
.one-line { display: flex; flex-flow: row wrap; align-items: end; gap: 0.75rem }
.one-line > div { flex: 1 1 12rem }
.one-line > button { align-self: end }

/* Each partner has one color throughout. */
.seat-first { --hue: 205 }
.seat-second { --hue: 320 }

.verdict-chip {
  display: inline-flex;
  align-items: center;
  gap: 0.3rem;
  padding: 0.1rem 0.65rem;
  border-radius: 1rem;
  background: oklch(var(--wash) 0.04 var(--hue));
  color: oklch(var(--ink) 0.11 var(--hue));
}

.dish-heading { --mark-size: 4rem; display: flex; flex: 1 1 20rem; align-items: center; gap: 1rem }

/* Like an open cookbook, with the ingredients on the left. */
.spread { display: grid; gap: 1.1rem; grid-template-columns: minmax(0, 1fr); align-items: start }

@media (width >= 56rem) {
  .spread { grid-template-columns: minmax(0, 5fr) minmax(0, 8fr) }
}

.card-pairs { display: grid; gap: 1.1rem; grid-template-columns: repeat(auto-fit, minmax(min(26rem, 100%), 1fr)) }

/* On a phone, toasts stay clear of the navigation bar. */
@media (width < 48rem) {
  .toasts { --toasts-inset: auto 1rem 4.5rem auto }
}

@media print {
  :root { --paper: white }
  .screen-only { display: none }
}

.refusal { max-width: 36rem; margin: 3rem auto; padding-inline: 1rem; text-align: center }
.refusal h1 { font-size: 1.9rem }
.refusal a { margin-inline: auto }

.sign-in { width: 100%; max-width: 24rem; margin-inline: auto }
.sign-in button { width: 100% }
.signed-out { visibility: hidden }
.sign-in-again { width: 26rem; border: 0; background: none; box-shadow: none }
.sign-in-again[open] { display: grid; gap: 1rem }
.sign-in-again > .row { order: -1 }
.sign-in-again::backdrop { background: var(--background) }
fieldset[name=code] { display: contents }
