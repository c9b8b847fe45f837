.words { display: block; border-radius: 2px; outline-offset: 4px }
.choosable .word { cursor: pointer }
.choosable ::selection { background: transparent }

.marked { background: var(--mark); box-shadow: 0 1.5px 0 var(--primary-text) }
.chosen { background: var(--highlighter) }

@media (hover: hover) {
  .choosable .word:not(.chosen):hover { background: color-mix(in srgb, var(--highlighter) 45%, transparent) }
}

@media print {
  .chosen { background: none }
}
