.chart {
  --columns: 5.2rem 1fr 2.4rem 2.2rem;
  display: grid;
  align-content: start;
  break-inside: avoid;
}

.by-cause { --columns: 7rem 1fr 2.2rem; }

h3 {
  margin: 0 0 0.3rem;
  padding-bottom: 0.25rem;
  border-bottom: 1px solid var(--faint);
  font-size: 0.75rem;
  letter-spacing: 0.06em;
  text-transform: uppercase;
}

.bar-row {
  display: grid;
  grid-template-columns: var(--columns);
  align-items: center;
  gap: 0.3rem;
  min-height: 1.5rem;
  margin-inline: -0.3rem;
  padding: 0 0.3rem;
  border-radius: var(--radius);
  font-size: 0.85rem;
  font-variant-numeric: tabular-nums;
  text-align: start;
}

.bar-row:enabled:hover { background: var(--wash); }
.bar-row[aria-pressed="true"] { background: var(--card); box-shadow: 0 0 0 1px var(--foreground); }
.chart:has([aria-pressed="true"]) [aria-pressed="false"] i { opacity: 0.35; }

.label { white-space: nowrap; }
.pieces { display: flex; }
.pieces i { height: 0.8rem; background: var(--fill, var(--tone)); transition: width 0.35s; }
b, .share { text-align: end; }
small { color: var(--muted-foreground); }

@media (pointer: coarse) {
  .bar-row { min-height: 2.1rem; }
}
