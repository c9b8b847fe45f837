.editions { width: 100%; max-width: var(--paper-width); margin-inline: auto; break-inside: avoid }
