@import "stet/look";

/* Oxblood and warm paper, like a bound minute book. */
@palette { color: #862b2b; gray: warm }

:root {
  --font-book: "Iowan Old Style", "Palatino Linotype", Palatino, Charter, Georgia, "Liberation Serif", serif;
  --font-heading: var(--font-book);
  --background: light-dark(#f6f2ea, #191614);
  --paper: light-dark(#fffdf8, #24201d);
  --rule: light-dark(#b9ab98, #5d5349);
  --paper-width: 44rem;
  --font-size: 15px;
  --radius: 0.375rem;
}

.sign-in-dialog { width: 24rem; padding: 0; border: 0 }
.sign-in { width: 100%; max-width: 24rem; margin-inline: auto }
.signed-out { visibility: hidden }
.sign-in-again { width: 26rem; border: 0; background: none; box-shadow: none }
.sign-in-again[open] { display: grid; gap: 1rem }
.sign-in-again > .row { order: -1 }
.sign-in-again::backdrop { background: var(--background) }
fieldset[name=code] { display: contents }
