.papers { display: flex; gap: clamp(0.75rem, 3vw, 1.75rem); margin-top: -0.75rem; border-bottom: 1px solid var(--rule) }
header > button { flex: none }
.papers a {
  display: flex;
  align-items: center;
  gap: 0.35rem;
  margin-bottom: -1px;
  padding: 0.6rem 0;
  border-bottom: 2px solid transparent;
  color: var(--muted-foreground);
  font-weight: 500;
  text-decoration: none;
}
.papers a:hover { color: var(--foreground) }
.papers a[aria-current] { border-color: var(--primary-text); color: var(--primary-text) }

@media print {
  .papers { display: none }
}
