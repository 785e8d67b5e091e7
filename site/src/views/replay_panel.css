section:focus, .chosen:focus { outline: none; }

.bench {
  display: grid;
  grid-template-columns: 21rem minmax(0, 1fr);
  gap: 1rem 2.25rem;
  align-items: start;
}

.levers { display: grid; grid-template-columns: 100%; gap: 1rem; }
.stage { display: grid; grid-template-columns: 100%; gap: 0.75rem; }

.switches { display: grid; gap: 2px; margin: 0; padding: 0; border: 0; break-inside: avoid; }

.switches legend { margin-bottom: 0.3rem; padding: 0; }

.plans { display: grid; grid-template-columns: 100%; gap: 0.75rem 1.5rem; }

/* This is as tall as five rows, so that the trucks don't jump as the shortlist shrinks. */
@media (min-width: 78rem) {
  .plans { grid-template-columns: minmax(0, 1fr) 15rem; min-height: 14.2rem; }
}

.chosen p { margin: 0.1rem 0 0.4rem; color: var(--muted-foreground); font-size: 0.85rem; }

.switch {
  display: flex;
  align-items: center;
  gap: 0.5rem;
  min-height: 2.35rem;
  margin: 0;
  padding: 0 0.5rem;
  border-inline-start: 4px solid var(--tone);
  font-size: 0.88rem;
  white-space: nowrap;
  cursor: pointer;
}

.switch:hover { background: var(--wash); }
.switch:has(:checked) { background: var(--card); }
.switch:has(:checked) .cause { text-decoration: line-through; }
.switch input { flex: none; margin: 0; }
.cause { flex: 1; }
.unseen { color: var(--muted-foreground); }
small { min-width: 2.7rem; color: var(--muted-foreground); font-size: 0.78rem; text-align: end; }
.saves { color: var(--saved); font-size: 0.78rem; }

.verdict p { margin: 0; }
.tonight { font: 1.25rem/1.3 var(--font-heading); }
.week { color: var(--muted-foreground); font-size: 0.85rem; }
.late { color: var(--late); }
.saved { color: var(--saved); }

.verdict .idle-waits {
  margin-block: 0.3rem;
  padding-inline-start: 0.5rem;
  border-inline-start: 4px solid var(--yellow);
  font-size: 0.9rem;
}

@media print, (max-width: 62rem) {
  .bench { grid-template-columns: 100%; }
  .switches { grid-template-columns: repeat(auto-fill, minmax(9.5rem, 1fr)); }

  /* The switches pack into tiles, each with room for what it saves, so that a tick moves none. */
  .switch {
    display: grid;
    grid-template-columns: auto 1fr;
    align-content: start;
    gap: 0 0.4rem;
    min-height: 3.3rem;
    padding: 0.2rem 0 0.2rem 0.4rem;
    line-height: 1.2;
  }

  .switch input { grid-row: 1 / 3; }
  .switch small { grid-area: 2 / 2; text-align: start; }
  .saves { grid-area: 3 / 2; font-size: 0.72rem; }
}

/* When a sheet ends in a grid inside another grid, Chromium can print what follows on top of it.
   So on paper these are plain blocks, with margins for their gaps. */
@media print {
  .bench, .levers, .stage, .plans { display: block; }
  .switches, .levers { margin-bottom: 1rem; }
  .chosen, .plans ~ :global(:not(dialog)) { margin-top: 0.75rem; }
}
