.colophon { clear: both; margin: 0; padding-top: 2.5rem; font: italic 1.05rem var(--font-book); text-align: center }
.colophon::before { content: "❦" / ""; display: block; margin-bottom: 0.75rem; color: var(--primary-text); font-size: 1.4rem; font-style: normal }
