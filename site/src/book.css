.paper {
  --gutter: clamp(2.75rem, 7vw, 5rem);
  --edge: clamp(1.1rem, 5vw, 3.5rem);
  display: flow-root;
  width: 100%;
  max-width: var(--paper-width);
  margin-inline: auto;
  padding: clamp(2rem, 6vw, 4rem) var(--edge) 4rem var(--gutter);
  background: var(--paper);
  border: 1px solid var(--border);
  box-shadow: 0 1px 2px #0000000f, 0 12px 32px -16px #3a241040;
}

.title-block {
  margin: 0 0 1rem calc(var(--edge) - var(--gutter));
  padding-bottom: 1.75rem;
  border-bottom: 3px double var(--rule);
  font: italic 1.05rem/1.5 var(--font-book);
  text-align: center;
}
.title-block h2 { margin: 0.6rem 0; font: 400 2.1rem/1.15 var(--font-book) }
.council { color: var(--primary-text); font-size: 0.8rem; font-style: normal; letter-spacing: 0.22em; text-transform: uppercase }

.entry {
  position: relative;
  margin: 0.7rem 0 0;
  font: 1.15rem/1.6 var(--font-book);
  font-variant-numeric: oldstyle-nums;
  overflow-wrap: anywhere;
  text-wrap: pretty;
}
h3.entry { margin-top: 1.9rem; font-variant-caps: small-caps; font-weight: 700; letter-spacing: 0.04em; break-after: avoid }
h3.entry + p.entry { margin-top: 0.25rem }

.entry-number {
  position: absolute;
  right: 100%;
  margin-right: 0.7rem;
  color: var(--muted-foreground);
  font-size: 0.85rem;
  line-height: 2rem;
  white-space: nowrap;
  user-select: none;
}
h3 .entry-number { color: var(--primary-text); font-size: inherit; line-height: inherit }

@media print {
  .paper { max-width: none; padding-block: 0; border: 0; background: none; box-shadow: none }
}
