.draft { max-height: 34dvh; padding: 0 1rem 0.8rem 3rem; overflow-y: auto }
.draft :global(#paragraph-0) { margin-top: -1rem }
.pair { display: grid; grid-template-columns: repeat(2, minmax(0, 1fr)); gap: 0.75rem }
h2 { outline: none }
