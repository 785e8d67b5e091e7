.overview {
  display: grid;
  grid-template-columns: minmax(0, 1fr) clamp(17rem, 28vw, 24rem);
  gap: 1rem 2.5rem;
  align-items: start;

  /* This is as tall as the longest list of causes, so that the charts below never jump. */
  min-height: 23.5rem;
}

/* The causes stay on one sheet with their heading. */
.overview > div { break-inside: avoid; }

.empty { align-self: stretch; align-content: center; border: 1px dashed var(--faint); }
.subject { margin: 0; font-size: 1.05rem; }
.method { margin: 0 0 0.4rem; color: var(--muted-foreground); font-size: 0.85rem; }

.breakdowns {
  display: grid;
  grid-template-columns: repeat(4, minmax(0, 1fr));
  gap: 1rem 1.75rem;
  margin-top: 0.75rem;
}

.footnote { margin: 0.6rem 0 0; color: var(--muted-foreground); font-size: 0.8rem; }
.chip { border-radius: 1rem; }
.row:focus { outline: none; }

@media (max-width: 70rem) {
  .breakdowns { grid-template-columns: repeat(2, minmax(0, 1fr)); }
}

@media (max-width: 58rem) {
  .overview { grid-template-columns: 100%; min-height: 0; }
}

@media (max-width: 38rem) {
  .breakdowns { grid-template-columns: 100%; }
}
