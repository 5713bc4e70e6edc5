.standing { display: grid; grid-template-columns: 3fr 2fr; gap: 0; padding: 0; overflow: hidden }
.standing > * { padding: 1.5rem }
.standing .row { margin-top: auto }
.standing .row:empty { display: none }
.standing .sum { border-inline-start: 1px solid var(--border); background: var(--muted) }

@media (width < 48rem) {
  .standing { grid-template-columns: 1fr }
  .standing > * { padding: 1rem }
  .standing .sum { border-inline-start: 0; border-top: 1px solid var(--border) }
}
