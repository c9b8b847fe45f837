.choice-bar {
  position: fixed;
  z-index: 20;
  inset: auto 0.75rem 1.25rem;
  display: flex;
  align-items: center;
  gap: 0.5rem;
  max-width: 40rem;
  margin-inline: auto;
  padding: 0.65rem 0.65rem 0.65rem 1.1rem;
  background: var(--paper);
  border: 1px solid var(--rule);
  border-radius: 0.6rem;
  box-shadow: 0 10px 36px #2a180c45;
}
.choice-bar p { display: grid; flex: 1; min-width: 0; margin: 0 }
.choice-bar small { color: var(--muted-foreground) }
.choice-bar p span { overflow: hidden; font: 1.1rem var(--font-book); text-overflow: ellipsis; white-space: nowrap }

@media (max-width: 48rem) {
  .choice-bar { bottom: 4.25rem }
}

@media print {
  .choice-bar { display: none }
}
