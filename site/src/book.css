.paper {
  --gutter: clamp(2.75rem, 7vw, 5rem);
  --edge: clamp(1.1rem, 5vw, 3.5rem);
  --margin-width: clamp(22rem, 33vw, 27rem);
  display: flow-root;
  width: 100%;
  max-width: var(--paper-width);
  margin-inline: auto;
  padding: clamp(2rem, 6vw, 4rem) var(--edge) 4rem var(--gutter);
  background: var(--paper);
  border: 1px solid var(--border);
  box-shadow: 0 1px 2px #0000000f, 0 12px 32px -16px #3a241040;
}

.paper :global(p) { max-width: none }
.text { margin: 0 }

.title-block {
  margin: 0 0 1rem calc(var(--edge) - var(--gutter));
  padding-bottom: 1.75rem;
  border-bottom: 3px double var(--rule);
  font: italic 1.05rem/1.5 var(--font-book);
  text-align: center;
}
.title-block h2 { margin: 0.6rem 0; font: 400 2.1rem/1.15 var(--font-book) }
.council { color: var(--primary-text); font-size: 0.8rem; font-style: normal; letter-spacing: 0.22em; text-transform: uppercase }

.entry {
  position: relative;
  margin: 0.7rem 0 0;
  font: 1.15rem/1.6 var(--font-book);
  font-variant-numeric: oldstyle-nums;
  overflow-wrap: anywhere;
  text-wrap: pretty;
}
h3.entry { margin-top: 1.9rem; font-variant-caps: small-caps; font-weight: 700; letter-spacing: 0.04em; break-after: avoid }
h3.entry + p.entry, .paper .text:has(h3) + .text .entry { margin-top: 0.25rem }

.entry-number {
  position: absolute;
  right: 100%;
  margin-right: 0.7rem;
  color: var(--muted-foreground);
  font-size: 0.85rem;
  line-height: 2rem;
  white-space: nowrap;
  user-select: none;
}
h3 .entry-number { color: var(--primary-text); font-size: inherit; line-height: inherit }

.margin { display: grid; gap: 0.6rem; margin-block: 0.7rem }

/* A section clips what's outside it, so it reaches round the numbers, the notes and a focus ring. */
@media screen {
  .section { content-visibility: auto; contain-intrinsic-block-size: auto 200rem; margin: 0 -0.5rem -0.5rem -8rem; padding: 0 0.5rem 0.5rem 8rem }
}

/* The text and the notes both float. A long note then runs on beside the paragraphs that follow,
   and only the next paragraph with notes of its own has to wait for it. */
@media screen and (min-width: 62rem) {
  .with-margin { width: calc(100% - var(--margin-width)); margin-inline: 0 }
  .with-margin .section { margin-right: calc(-1 * (var(--margin-width) + var(--edge))); padding-right: calc(var(--margin-width) + var(--edge)) }
  .with-margin .text { float: left; clear: left; width: 100% }
  .with-margin .noted, .with-margin .text:has(h3):has(+ .noted) { clear: both }
  .with-margin .margin {
    float: right;
    clear: right;
    width: calc(var(--margin-width) - 1rem);
    margin: 0.4rem calc(-1 * (var(--margin-width) + var(--edge))) 0.2rem 0;
  }
}

@media print {
  .paper { max-width: none; padding-block: 0; border: 0; background: none; box-shadow: none }
}
