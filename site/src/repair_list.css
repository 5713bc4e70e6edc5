ul, ol { margin: 0; padding: 0; list-style: none }
.repairs > li {
  display: flex;
  gap: 0.75rem 2rem;
  padding-block: 1rem;
  border-bottom: 1px solid var(--border);
}
.about {
  flex: 1;
  display: grid;
  align-content: start;
  gap: 0.375rem;
  min-width: 0;
  overflow-wrap: anywhere;
}
.about > p { margin: 0; max-width: 46rem }
.history { margin: 0; font-size: 0.8125rem; color: var(--muted-foreground) }
.history > li { margin: 0 }
.cost { display: grid; align-content: start; justify-items: end; gap: 0.5rem }
.cost > p { margin: 0; display: grid; text-align: end }
.cost b, .cost del { font-size: 1.125rem; font-variant-numeric: tabular-nums }
.cost del, .cost small:not(.danger) { color: var(--muted-foreground) }

@media (width < 40rem) {
  .repairs > li { flex-direction: column }
  .cost { display: flex; flex-wrap: wrap; align-items: center; justify-content: space-between }
  .cost > p { text-align: start }
}
