.warnings > :global(p) { margin-block: 0.7rem 0 }
