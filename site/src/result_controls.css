.segmented [aria-pressed=true] { color: var(--primary-foreground); background: var(--primary) }
.hands { display: grid; grid-template-columns: repeat(3, minmax(0, 1fr)); gap: 0.75rem }
fieldset .row { --gap: 0.5rem 1.5rem }
.picker { --gap: 0.25rem; margin-top: 0.9rem }
