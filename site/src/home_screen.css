.masthead { max-width: 42rem; margin-inline: auto; padding-block: clamp(0.5rem, 3vw, 2rem) 1rem; text-align: center }
.masthead h1 { font: 400 clamp(2.1rem, 6vw, 3.4rem)/1.1 var(--font-book) }
.masthead p { margin: 1rem 0 0; color: var(--muted-foreground); font: 1.2rem/1.5 var(--font-book); text-wrap: balance }

.covers { display: flex; flex-wrap: wrap; justify-content: center; gap: 1.25rem }
.cover {
  display: flex;
  flex: 1 1 17rem;
  flex-direction: column;
  align-items: center;
  max-width: 26rem;
  padding: 2rem 1.75rem;
  background: var(--paper);
  border: 1px solid var(--border);
  outline: 1px solid var(--border);
  outline-offset: -0.5rem;
  box-shadow: 0 12px 28px -18px #3a241060;
  text-align: center;
}
.cover h2 { margin: 1rem 0 0.2rem; font: 400 1.6rem/1.2 var(--font-book); overflow-wrap: anywhere }
.held { margin: 0; font: italic 1.1rem var(--font-book) }
.next { flex: 1; margin: 1rem 0 1.25rem; color: var(--muted-foreground); text-wrap: balance }
