.redline { margin: 0; font: 1.05rem/1.45 var(--font-book); overflow-wrap: anywhere }
mark { padding: 0; color: inherit; background: var(--highlighter) }
del { color: var(--struck); background: none; text-decoration-thickness: 1px }
ins { color: var(--inserted); background: none; text-decoration: underline 1px; text-underline-offset: 0.18em }

/* The dot is fuller the nearer the witness was. */
.basis { color: var(--muted-foreground); font-size: 0.8rem; white-space: nowrap }
.basis::before { content: ""; display: inline-block; width: 0.7em; height: 0.7em; margin-right: 0.35em; border: 1px solid; border-radius: 50% }
.spoke::before { background: currentColor }
.attended::before { background: linear-gradient(90deg, currentColor 50%, transparent 50%) }
