h3 { font: 1.3rem/1.25 var(--font-book) }
.next-step { margin-top: auto }
