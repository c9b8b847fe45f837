.tally { --gap: 0.5rem 1rem; margin-right: auto }
.tally progress { flex: none; width: 9rem }
.settled { border-left-color: var(--rule) }
.memory { display: grid; gap: 0.1rem; padding-top: 0.5rem; border-top: 1px solid var(--border) }
