.answer { display: grid; justify-items: start; gap: 0.4rem; padding-top: 0.7rem; border-top: 1px solid var(--border) }
.answer > p { margin: 0; white-space: pre-line; overflow-wrap: anywhere }
