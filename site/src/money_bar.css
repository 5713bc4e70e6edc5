.money-bar { display: grid; gap: 0.625rem; margin: 0; print-color-adjust: exact }
svg { width: 100%; height: 0.875rem; border-radius: 0.25rem; background: var(--secondary) }
rect { fill: var(--fill); shape-rendering: crispEdges }

/* A gradient can't fill a shape, so the shortfall's stripes show through from behind. */
svg.short { background: var(--fill) }
rect.for-shortfall { fill: none }

figcaption {
  display: flex;
  flex-wrap: wrap;
  gap: 0.25rem 1rem;
  margin: 0;
  font-size: 0.8125rem;
  color: var(--muted-foreground);
}
figcaption b { font-weight: 600; color: var(--foreground) }
figcaption span::before {
  content: "";
  display: inline-block;
  width: 0.625rem;
  height: 0.625rem;
  margin-inline-end: 0.375rem;
  border-radius: 2px;
  background: var(--fill);
}

.for-reserve { --fill: light-dark(#8d9aa5, #74818c) }
.for-repairs { --fill: light-dark(#dba13a, #d9a441) }
.for-requested { --fill: light-dark(#a5d2bf, #38705d) }
.for-available { --fill: light-dark(#24795f, #5cc5a0) }
.for-shortfall, svg.short {
  --fill: repeating-linear-gradient(135deg, var(--destructive) 0 2px, var(--destructive-soft) 2px 6px);
}
