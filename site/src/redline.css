.redline { margin: 0; font: 1.05rem/1.45 var(--font-book); overflow-wrap: anywhere }
mark { padding: 0; color: inherit; background: var(--highlighter) }
del { color: var(--struck); background: none; text-decoration-thickness: 1px }
ins { color: var(--inserted); background: none; text-decoration: underline 1px; text-underline-offset: 0.18em }
