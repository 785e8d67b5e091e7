.truck-story { width: min(44rem, 100vw - 1rem); max-width: none; }
.top { display: flex; align-items: center; justify-content: space-between; }
h2 { margin: 0; font-size: 1.7rem; }
.story, .shortage, .pages-part { margin: 0; font: 1.1rem/1.35 var(--font-heading); }
.shortage, .pages-part { margin-top: 0.5rem; }

.fill { margin: 0; color: var(--muted-foreground); font-size: 0.75rem; }
.fill, .gains { break-inside: avoid; }
.recorded { --line: var(--foreground); }
.replayed { --line: var(--saved); }

.plot {
  position: relative;
  height: 8rem;
  margin: 1.3rem 1.6rem 1.5rem 2.6rem;
  border-block: 1px solid var(--faint);
}

.plot svg { display: block; width: 100%; height: 100%; overflow: visible; }
polyline { fill: none; stroke: var(--line); stroke-width: 2; vector-effect: non-scaling-stroke; }

.plot span { position: absolute; white-space: nowrap; }
.full { inset: -0.6rem calc(100% + 0.3rem) auto auto; }
.empty-mark { inset: auto calc(100% + 0.3rem) -0.5rem auto; }
.hour { top: calc(100% + 0.25rem); translate: -50%; }
.due { inset-block: 0; border-inline-start: 1px dashed var(--late); color: var(--late); }
.due b { position: absolute; bottom: 100%; translate: -50%; }

figcaption { display: flex; gap: 1rem; margin: 0 0 0 2.6rem; font-size: inherit; }

figcaption span::before {
  content: "";
  display: inline-block;
  width: 1rem;
  margin: 0 0.3rem 0.2rem 0;
  border-top: 2px solid var(--line);
  forced-color-adjust: none;
}

.gains { display: grid; gap: 0; margin-top: 1.1rem; outline: none; }
h3 { margin: 0 0 0.3rem; font-size: 0.75rem; letter-spacing: 0.06em; text-transform: uppercase; }

.gain {
  display: grid;
  grid-template-columns: 10.5rem 1fr 6.5rem 7.5rem;
  align-items: center;
  gap: 0 0.5rem;
  min-height: 1.7rem;
  padding: 0 0.3rem;
  font-size: 0.85rem;
  text-align: end;
}

.gain:hover { background: var(--wash); }
.cause { text-align: start; }
.track i { display: block; height: 0.7rem; background: var(--fill, var(--tone)); }
.gain b { color: var(--late); }
.gain b.on-time { color: var(--saved); }
.fixed-already { margin-top: 0.6rem; font-size: 0.85rem; }

@media (max-width: 38rem) {
  .gain { grid-template-columns: 1fr 7rem; padding-block: 0.3rem; }
  .track, .won { order: 1; }
  .hour:nth-of-type(odd) { display: none; }
}
