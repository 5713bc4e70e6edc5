.columns { --column-width: 14rem; --gap: 0.75rem; align-items: stretch }
.outlook {
  --headline-size: 2rem;
  display: grid;
  align-content: start;
  gap: 0.75rem;
  padding: 1rem;
  background: var(--muted);
}
.outlook.if-approved { border-color: var(--primary-text); background: var(--card) }
