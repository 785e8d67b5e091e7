.waterfall { display: grid; grid-template-columns: repeat(7, minmax(0, 1fr)); break-inside: avoid; }

.column {
  display: grid;
  grid-row: 2;
  grid-template: auto 1fr auto / 100%;
  gap: 0;
  align-items: start;
  padding: 1.7rem 0 0.5rem;
  border-radius: var(--radius);
  text-align: center;
}

.column:hover { background: var(--wash); }

.column[aria-pressed="true"] {
  background: var(--card);
  box-shadow: inset 0 0 0 1px var(--foreground);
}

/* This spans the four steps that count against the press. */
.bracket {
  display: block;
  grid-area: 1 / 3 / 2 / 7;
  padding: 0.2rem;
  border: 1px solid var(--faint);
  border-bottom: 0;
  border-radius: var(--radius) var(--radius) 0 0;
  color: var(--muted-foreground);
  font-size: 0.85rem;
  text-align: center;
}

.bracket:hover { background: var(--wash); }
.bracket[aria-pressed="true"] { border-color: var(--foreground); color: var(--foreground); }

.track { position: relative; height: 16.5rem; border-bottom: 1px solid var(--foreground); }

.bar {
  position: absolute;
  inset: auto 14% var(--base);
  height: var(--size);
  background: var(--fill, var(--tone));
  forced-color-adjust: none;
  transition: bottom 0.35s, height 0.35s, left 0.35s, width 0.35s;
}

.bar b {
  position: absolute;
  inset: auto 0 100%;
  font-size: 1.1rem;
  font-variant-numeric: tabular-nums;
  forced-color-adjust: auto;
}

/* A thin line carries each bar's top back to the bar before it. */
.column + .column .bar::before {
  content: "";
  position: absolute;
  inset: 0 0 auto -39%;
  border-top: 1px solid var(--muted-foreground);
}

.name { margin: 0.4rem 0.4rem 0; font-size: 0.85rem; font-weight: 600; line-height: 1.2; }

small { color: var(--muted-foreground); }

@media (max-width: 44rem) {
  .waterfall { grid-template-columns: 100%; }

  .column {
    grid-row: auto;
    grid-template: auto auto / 6.5rem 1fr;
    padding: 0.25rem 3rem 0.25rem 0.4rem;
    text-align: start;
  }

  .bracket {
    grid-area: 8 / 1;
    margin-top: 0.4rem;
    padding: 0.5rem;
    border-bottom: 1px solid;
    border-radius: var(--radius);
  }

  .name { margin: 0; }
  .track { grid-area: 1 / 2 / 3; align-self: center; height: 1.7rem; border: 0; }
  .bar { inset: 0 auto 0 var(--base); width: var(--size); height: auto; }
  .bar b { inset: 0 auto 0 calc(100% + 0.3rem); align-content: center; font-size: 0.95rem; }
  .column + .column .bar::before { content: none; }
}
