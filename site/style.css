@import "stet/look";

/* Oxblood and warm paper, like a bound minute book. */
@palette { color: #862b2b; gray: warm }

:root {
  --font-book: "Iowan Old Style", "Palatino Linotype", Palatino, Charter, Georgia, "Liberation Serif", serif;
  --font-heading: var(--font-book);
  --background: light-dark(#f6f2ea, #191614);
  --paper: light-dark(#fffdf8, #24201d);
  --rule: light-dark(#b9ab98, #5d5349);
  --mark: light-dark(#f8e9e2, #432a26);
  --highlighter: light-dark(#fbe08a, #6a5413);
  --struck: light-dark(#a32a24, #f29b92);
  --inserted: light-dark(#1b6340, #8bd6ac);
  --paper-width: 44rem;
  --font-size: 15px;
  --radius: 0.375rem;
}

h1 { font-weight: 400; letter-spacing: -0.01em }
section > h2, dialog h2 { font: 1.4rem var(--font-book) }
.flow > section { border-top: 3px double var(--rule) }

.eyebrow { margin: 0; color: var(--muted-foreground); font-size: 0.72rem; font-weight: 600; letter-spacing: 0.1em; text-transform: uppercase }
.remark { margin: 0; color: var(--muted-foreground); font-size: 0.875rem; white-space: pre-line; overflow-wrap: anywhere }

/* Accents can be piled on a name, and would run over the lines around it. */
.name, .alert.warning { overflow: clip; overflow-wrap: anywhere }

.dateline { margin: 1rem 0 0; font: italic 1.05rem/1.5 var(--font-book) }
.toolbar { display: flex; flex-wrap: wrap; align-items: center; gap: 0.5rem 1rem }
.toolbar > p { flex: 1 1 16rem; max-width: none; margin: 0; color: var(--muted-foreground) }
.row.together { flex-wrap: nowrap }
.cards { display: grid; grid-template-columns: repeat(auto-fill, minmax(min(100%, 21rem), 1fr)); gap: 1rem }
.cards > .card { --gap: 0.6rem; background: var(--paper) }

/* The words of the minutes, where they appear in a form. */
.excerpt { padding: 0.8rem 1rem; background: var(--background); border-radius: var(--radius); font: 1.05rem/1.55 var(--font-book) }
textarea.wording { font: 1.1rem/1.45 var(--font-book) }
.request-dialog { width: 36rem }
.request-dialog fieldset .row { --gap: 0.5rem 1.5rem }

.margin-note {
  display: grid;
  gap: 0.5rem;
  padding: 0.7rem 0.9rem;
  background: var(--paper);
  border: 1px solid var(--border);
  border-left: 3px solid var(--primary-text);
  font-size: 0.875rem;
  break-inside: avoid;
}

.recommended { display: grid; gap: 0.25rem; padding: 0.6rem 0.75rem; background: color-mix(in srgb, var(--inserted) 9%, transparent); border-radius: var(--radius) }
.note-text { margin: 0; color: light-dark(#39508a, #a9bdf0); font: italic 1rem/1.4 var(--font-book); overflow-wrap: anywhere }
.note-text::before { content: "✎ " / "Note: "; font-style: normal }

/* On a phone the navigation is at the foot of the window. */
@media (max-width: 48rem) {
  .toasts { --toasts-inset: auto 1rem 4.5rem auto }
}

@media print {
  :root { --background: #fff }
  .shell > header, .screen-only, .toolbar { display: none }
}

.sign-in-dialog { width: 24rem; padding: 0; border: 0 }
.sign-in-dialog > .sign-in { margin-block: 0 }
.sign-in-dialog > button { position: absolute; inset-block-start: 0.5rem; inset-inline-end: 0.5rem; margin: 0 }
.sign-in { width: 100%; max-width: 24rem; margin-inline: auto }
.signed-out { visibility: hidden }
.sign-in-again { width: 26rem; border: 0; background: none; box-shadow: none }
.sign-in-again[open] { display: grid; gap: 1rem }
.sign-in-again > .row { order: -1 }
.sign-in-again::backdrop { background: var(--background) }
fieldset[name=code] { display: contents }
