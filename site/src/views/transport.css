/* The slider's ends line up with the ends of the lanes, allowing for half of its thumb. */
.transport {
  display: grid;
  grid-template-columns: 4.3rem 1fr 2.1rem;
  align-items: center;
  margin-top: 0.4rem;
}

button { justify-self: start; width: 4.1rem; padding-inline: 0; gap: 0.2rem; }
input { width: 100%; margin: 0; accent-color: var(--foreground); }

.now {
  display: flex;
  flex-wrap: wrap;
  grid-column: 2 / 4;
  gap: 0 1rem;
  margin: 0 0 0 0.5rem;
  color: var(--muted-foreground);
  font-size: 0.82rem;
  font-variant-numeric: tabular-nums;
}

.now b, .now span { color: var(--foreground); }
.now span { flex: 1 0 9.5rem; max-width: 12rem; white-space: nowrap; }

@media (max-width: 38rem) {
  .transport { grid-template-columns: 4.3rem 1fr 1.8rem; }
  .now { grid-column: 1 / 4; align-content: start; min-height: 3lh; margin: 0.3rem 0 0; }
  .now b { width: 100%; }
}
