/* The dot is fuller the nearer the witness was. */
.basis { color: var(--muted-foreground); font-size: 0.8rem; white-space: nowrap }
.basis::before { content: ""; display: inline-block; width: 0.7em; height: 0.7em; margin-right: 0.35em; border: 1px solid; border-radius: 50% }
.spoke::before { background: currentColor }
.attended::before { background: linear-gradient(90deg, currentColor 50%, transparent 50%) }
