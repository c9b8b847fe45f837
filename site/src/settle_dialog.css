.settle-dialog { width: 66rem }
h2 { font: 1.5rem var(--font-book); outline: none }
.halves { display: grid; grid-template-columns: repeat(auto-fit, minmax(min(100%, 22rem), 1fr)); align-items: start; gap: 2.5rem }
.stack { --gap: 0.75rem }
.deciding { position: sticky; top: 0 }
.memory-card { display: grid; gap: 0.25rem; padding-bottom: 0.75rem; border-bottom: 1px solid var(--border) }
.memory-card label { display: flex; align-items: center; gap: 0.5rem }
.note { display: grid; grid-template-columns: 1fr auto; align-items: start; gap: 0.5rem }
.link { font-size: 0.875rem }
