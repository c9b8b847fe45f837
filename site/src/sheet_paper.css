.preamble { margin: 1.5rem 0; font: 1.1rem/1.55 var(--font-book) }
.amendment { position: relative; padding-block: 1.25rem; border-top: 1px solid var(--border); break-inside: avoid }

h3 { flex: 1 1 14rem; margin: 0; font: small-caps 700 1.1rem/1.9rem var(--font-book); letter-spacing: 0.03em }
.numeral { position: absolute; right: 100%; margin-right: 0.9rem; color: var(--primary-text); font-size: 1.7rem; font-weight: 400; white-space: nowrap }

dl { display: grid; grid-template-columns: 4.5rem minmax(0, 1fr); align-items: baseline; gap: 0.45rem 0.5rem; margin: 0.6rem 0 0 }
dt { color: var(--muted-foreground); font-size: 0.68rem; font-weight: 600; letter-spacing: 0.1em; text-transform: uppercase }
dd { margin: 0; font: 1.15rem/1.45 var(--font-book); overflow-wrap: anywhere }

.rivals { margin: 0.7rem 0 0; color: var(--primary-text); font: italic 1rem var(--font-book) }
.count { margin: 0.7rem 0 0; font: 1.05rem var(--font-book) }

.floor { margin-top: 0.5rem; border-top: 3px double var(--rule) }
.floor h2 { margin: 1.5rem 0 1.25rem; break-after: avoid }
.floor .numeral { margin-right: 0.5rem; font-size: 1.25rem }
.movers { margin: 0.2rem 0 0; font: italic 1.05rem var(--font-book); overflow-wrap: anywhere }
