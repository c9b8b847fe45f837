form { max-width: none }
.columns { --column-width: 12rem; --gap: 1rem }
textarea { min-height: 22rem; max-height: none; padding: 1rem 1.25rem; font: 1.1rem/1.6 var(--font-book) }
