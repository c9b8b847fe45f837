.segmented [aria-pressed=true] { color: var(--primary-foreground); background: var(--primary) }
.picker, .picker .row { --gap: 0.25rem }
.picker { margin-top: 0.9rem }
