.dock {
  display: grid;
  grid-template-columns: repeat(6, minmax(0, 1fr));
  gap: 0.5rem;
  margin: 0;
  padding: 0;
  list-style: none;
}

.blame { margin: 0; font-size: 0.9rem; }

li { display: grid; margin: 0; break-inside: avoid; }

.truck {
  --tone: var(--muted-foreground);
  position: relative;
  display: grid;
  grid-template-columns: 100%;
  gap: 0;
  align-content: start;
  padding: 0.55rem 0.65rem 0.4rem;
  border: 1px solid var(--faint);
  border-radius: var(--radius);
  background: var(--card);
  font-size: 0.85rem;
  line-height: 1.3;
  text-align: start;
}

.truck:hover { box-shadow: 0 0 0 1px var(--tone); }
.fate-late { --tone: var(--late); }
.fate-saved { --tone: var(--saved); }

.fate-late, .fate-saved {
  border-color: var(--tone);
  background: color-mix(in srgb, var(--tone) 8%, var(--card));
}

.due { position: absolute; inset: 0.55rem 0.6rem auto auto; text-align: end; }
.result { color: var(--tone); }
:is(.fate-late, .fate-saved) .result { font-weight: 700; }
small { color: var(--muted-foreground); font-size: 0.75rem; }
.held-up { color: var(--foreground); }
.was { min-height: 1lh; }

/* A truck drives out of its bay once it's both full and due. The bay leaves room for the due time. */
.bay {
  position: relative;
  width: 4.8rem;
  max-width: calc(100% - 1.95rem);
  min-height: 1.8rem;
  margin-bottom: 0.25rem;
  overflow: hidden;
}

.bay:has(.gone)::before {
  content: "On the road";
  position: absolute;
  top: 25%;
  color: var(--tone);
  font-size: 0.75rem;
  font-style: italic;
}

svg { position: relative; display: block; width: 4.6rem; max-width: 100%; height: auto; }
svg.gone { translate: 110% 0; transition: translate 0.5s ease-in; }
.box { fill: var(--card); stroke: var(--tone); stroke-width: 1.5; }
.cargo, .cab { fill: var(--tone); }
.bundles { stroke: var(--card); }
.window { fill: var(--card); }
circle { fill: var(--foreground); stroke: var(--card); stroke-width: 1.5; }

@media (max-width: 78rem) {
  .dock { grid-template-columns: repeat(4, minmax(0, 1fr)); }
}

@media (max-width: 38rem) {
  .dock { grid-template-columns: repeat(3, minmax(0, 1fr)); gap: 0.3rem; }
  .truck { padding-inline: 0.4rem; font-size: 0.78rem; }
  .due { right: 0.4rem; }
  .bay, svg { width: 3.8rem; }
  .bay:has(.gone)::before { inset-block: 0; align-content: center; line-height: 1; }
  small, .bay:has(.gone)::before { font-size: 0.66rem; }
}
