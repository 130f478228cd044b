@import "stet/look";

@palette { color: #b5451f; gray: warm }

/* The text and the controls are larger than usual, for older eyes and a tablet on the counter. */
:root {
  --font-size: 17px;
  --spacing: 4.5px;
  --radius: 0.7rem;
  --font-heading: "Iowan Old Style", "Palatino Linotype", Palatino, Georgia, "Liberation Serif", serif;
  --background: light-dark(#fcf8f1, #1b1815);
}

h1 { font-size: clamp(1.9rem, 5vw, 2.6rem); line-height: 1.15 }
h2 { font-size: 1.45rem }
h3 { font-size: 1.3rem }
h1, h2, h3 { overflow-wrap: anywhere }
.columns { align-items: start }

.brand { min-width: 0; font-family: var(--font-heading); font-size: 1.3rem }
.brand span { overflow: hidden; text-overflow: ellipsis; white-space: nowrap }

/* A form that has one field, with its button beside it. */
.one-line { display: flex; flex-flow: row wrap; align-items: end; gap: 0.75rem }
.one-line > div { flex: 1 1 12rem }

.sign-in { width: 100%; max-width: 24rem; margin-inline: auto }
.signed-out { visibility: hidden }
.sign-in-again { width: 26rem; border: 0; background: none; box-shadow: none }
.sign-in-again[open] { display: grid; gap: 1rem }
.sign-in-again > .row { order: -1 }
.sign-in-again::backdrop { background: var(--background) }
fieldset[name=code] { display: contents }
