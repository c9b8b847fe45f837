.segmented [aria-pressed=true] { color: var(--primary-foreground); background: var(--primary) }
