header {
  display: flex;
  flex-wrap: wrap;
  align-items: end;
  justify-content: space-between;
  gap: 0.75rem 2rem;
  padding-block: 1.25rem 0.75rem;
  border-bottom: 4px double var(--foreground);
}

h1 { margin: 0; font-size: 1.9rem; line-height: 1.1; }
p { margin: 0; color: var(--muted-foreground); font-size: 0.85rem; }

/* The four process inks, as they're printed in the margin of a page. */
.inks { display: flex; gap: 3px; margin-bottom: 0.35rem; }
.inks i { width: 1.4rem; height: 0.35rem; background: var(--foreground); }
.inks i:nth-child(1) { background: var(--cyan); }
.inks i:nth-child(2) { background: var(--magenta); }
.inks i:nth-child(3) { background: var(--yellow); }

nav { display: grid; grid-template-columns: repeat(7, 1fr); gap: 0.25rem; }

.night {
  display: grid;
  justify-items: center;
  gap: 0.3rem;
  padding: 0.45rem 0.7rem 0.55rem;
  border: 1px solid transparent;
  border-radius: var(--radius);
  font-size: 0.85rem;
}

.night:hover { background: var(--wash); }
.night[aria-pressed="true"] { border-color: var(--foreground); background: var(--card); }
.date { white-space: nowrap; }

.marks { display: grid; grid-template-columns: repeat(6, auto); gap: 2px; }
.marks i { width: 7px; height: 7px; border-radius: 50%; background: var(--faint); }
.marks i.late { border-radius: 0; background: var(--late); }
.marks i.saved { border-radius: 0; background: var(--saved); rotate: 45deg; }

@media (max-width: 40rem) {
  nav { width: 100%; gap: 0; }
  .night { padding-inline: 0; font-size: 0.75rem; }
  .marks { grid-template-columns: repeat(4, auto); }
}
