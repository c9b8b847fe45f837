.facing-pages { display: grid; grid-template-columns: repeat(auto-fit, minmax(min(100%, 30rem), 1fr)); align-items: start; gap: 1rem }
.toolbar { position: sticky; z-index: 2; top: 3.4rem; padding-block: 0.5rem; background: var(--background) }
