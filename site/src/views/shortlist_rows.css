.shortlist { break-inside: avoid; }
.shortlist:focus { outline: none; }
p { margin: 0.1rem 0 0.4rem; color: var(--muted-foreground); font-size: 0.85rem; }
ol { display: grid; gap: 2px; margin: 0; padding: 0; list-style: none; }
li { display: grid; margin: 0; }

.prospect {
  display: grid;
  grid-template-columns: auto minmax(0, 1fr) auto 8.5rem;
  align-items: center;
  gap: 0 0.5rem;
  min-height: 2.1rem;
  padding: 0.15rem 0.5rem;
  border-inline-start: 4px solid var(--tone);
  border-radius: 0;
  background: var(--card);
  font-size: 0.88rem;
  line-height: 1.25;
  text-align: start;
}

.prospect:hover { background: var(--wash); }
.trucks { color: var(--saved); font-size: 0.78rem; }
.minutes { color: var(--muted-foreground); font-size: 0.78rem; text-align: end; }

@media (max-width: 38rem) {
  .prospect { grid-template-columns: auto auto minmax(0, 1fr); padding-block: 0.3rem; }
  .fix { grid-column: 2 / 4; }
  .trucks { grid-column: 2; }
}
