.timeline { padding-top: 0.25rem; break-inside: avoid; }

/* The margins hold the captions on the left, and the finishing times on the right. */
.lanes {
  position: relative;
  margin-inline: 4.8rem 2.6rem;
  padding-top: 1.4rem;
  cursor: crosshair;
}

/* This cuts the due lines off below the hours' labels. */
.rows { overflow-y: clip; }

.hours span {
  position: absolute;
  inset-block: 0;
  padding-inline-start: 0.25rem;
  border-inline-start: 1px solid var(--faint);
  color: var(--muted-foreground);
  font-size: 0.75rem;
}

.press { position: relative; margin-bottom: 0.7rem; }

h3 {
  position: absolute;
  inset: 0.7rem auto auto -4.8rem;
  margin: 0;
  font-size: 0.9rem;
  line-height: 1.2;
}

.lane { position: relative; height: 2.6rem; margin-bottom: 2px; }
.lane svg { display: block; width: 100%; height: 100%; }
.lane path { fill: var(--tone); shape-rendering: crispEdges; }
.wait { position: absolute; inset-block: 0; background: var(--fill); }

.caption {
  position: absolute;
  inset: auto auto 0.55rem -4.8rem;
  color: var(--muted-foreground);
  font-size: 0.72rem;
}

.end {
  position: absolute;
  top: 30%;
  z-index: 1;
  padding-inline: 0.25rem;
  background: var(--paper);
  font-size: 0.75rem;
}

.edition {
  position: absolute;
  inset-block: 0;
  display: flex;
  align-items: end;
  justify-content: end;
  overflow: hidden;
}

.edition ~ .edition { border-inline-start: 2px solid var(--paper); }

.edition b { padding: 0 0.25rem; color: white; font-size: 0.68rem; text-shadow: 0 0 3px black; }

/* A veil covers the part of a replay that the clock hasn't reached. */
.replayed::after {
  content: "";
  position: absolute;
  inset: 0 0 0 var(--now);
  background: var(--paper);
  opacity: 0.8;
}

.playhead {
  position: absolute;
  inset: 1.1rem auto 0 var(--now);
  border-inline-start: 2px solid var(--foreground);
  outline: 1px solid var(--paper);
}

.notices { position: relative; height: 12px; margin-bottom: 1px; }
.notices i { position: absolute; height: 3px; background: var(--tone); }

.late-truck { position: relative; height: 1.15rem; }
.late-truck .caption { bottom: 0; color: var(--late); font-weight: 700; }
.fate-saved .caption { color: var(--saved); }
.delay { position: absolute; inset-block: 30%; background: var(--late); }

/* A line rises from the minute when the truck was due, through every press. */
.delay::before {
  content: "";
  position: absolute;
  bottom: -2px;
  height: 40rem;
  border-inline-start: 1px dashed var(--late);
  pointer-events: none;
}

.dot {
  position: absolute;
  top: 50%;
  width: 0.75rem;
  height: 0.75rem;
  border: 2px solid var(--paper);
  border-radius: 50%;
  background: var(--foreground);
  translate: -50% -50%;
  transition: left 0.35s;
}

.legend {
  display: flex;
  flex-wrap: wrap;
  gap: 0.1rem 0.9rem;
  margin: 0.6rem 0 0;
  padding: 0;
  color: var(--muted-foreground);
  font-size: 0.75rem;
  list-style: none;
}

.legend li { display: flex; align-items: center; gap: 0.3rem; margin: 0; }
.legend i { width: 0.7rem; height: 0.7rem; background: var(--fill, var(--tone)); }
.legend .thin { height: 3px; }
.legend .overdue { height: 0.45rem; background: var(--late); }
.legend .round { border-radius: 50%; background: var(--foreground); scale: 0.8; }

@media (max-width: 38rem) {
  .lanes { margin-inline: 4.2rem 2.3rem; }
  h3, .caption { left: -4.2rem; }
  .hours span:nth-child(even) { font-size: 0; }
  .edition b { padding: 0 1px; font-size: 0.55rem; }
}
