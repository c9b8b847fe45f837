.segmented [aria-pressed=true] { color: var(--primary-foreground); background: var(--primary) }
.hands { display: grid; grid-template-columns: repeat(3, minmax(0, 1fr)); gap: 0.75rem }
fieldset .row { --gap: 0.5rem 1.5rem }
.picker, .picker .row { --gap: 0.25rem }
.picker { margin-top: 0.9rem }
