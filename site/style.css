@import "stet/look";

@palette { color: #0a7ea4; gray: warm; buttons: ink }

/* Newsprint, and the inks that go on it. */
:root {
  --radius: 4px;
  --font-sans: Inter, "Helvetica Neue", Arial, sans-serif;
  --font-heading: "Iowan Old Style", Charter, Georgia, "Times New Roman", serif;
  --paper: light-dark(#f8f5ee, #17181b);
  --background: var(--paper);
  --wash: light-dark(#eee9dd, #26282d);
  --faint: light-dark(#cfc9bb, #484b53);
  --cyan: light-dark(#0f9bd0, #3cb9e8);
  --magenta: light-dark(#d6246e, #f2589a);
  --yellow: light-dark(#f0b400, #f5c842);
  --violet: light-dark(#7a4fc9, #a888ee);
  --slate: light-dark(#34424f, #66788a);
  --late: light-dark(#c5300f, #ff8262);
  --saved: light-dark(#13773f, #5fd08f);
}

h1, h2 { font-family: var(--font-heading); font-weight: 700; letter-spacing: -0.015em; }

.sheet { max-width: 82rem; margin-inline: auto; padding: 0 clamp(0.9rem, 3vw, 2.5rem) 3rem; }

/* A part of the page, with a rule above it and a heading. */
.part { padding-block: 0.9rem 2.2rem; border-top: 1px solid var(--foreground); }

.part > header {
  display: flex;
  flex-wrap: wrap;
  align-items: center;
  justify-content: space-between;
  gap: 0.5rem 1.5rem;
  margin-bottom: 0.9rem;
}

.part > header h2 { margin: 0; font-size: 1.5rem; }
.part > header p { margin: 0; color: var(--muted-foreground); font-size: 0.9rem; }

/* A small heading over some controls. */
.kicker {
  margin: 0;
  font-size: 0.75rem;
  font-weight: 700;
  letter-spacing: 0.06em;
  text-transform: uppercase;
}

/* Each step has one color, wherever it's drawn. Waiting is hatched, since it isn't the press's. */
.step-scheduled { --tone: var(--faint); }
.step-setup { --tone: var(--cyan); }
.step-stops { --tone: var(--magenta); }
.step-slow { --tone: var(--yellow); }
.step-spoilage { --tone: var(--violet); }
.step-good { --tone: var(--slate); }

.step-waiting {
  --tone: light-dark(#8d877a, #9a9da5);
  --fill: repeating-linear-gradient(135deg, var(--tone) 0 2px, var(--wash) 2px 5px);
}

@media print, (prefers-reduced-motion: reduce) {
  * { transition: none !important; }
}

@media print {
  /* Bars and marks are backgrounds, which a browser only prints if it's told to. */
  :root { --paper: white; print-color-adjust: exact; }

  /* A menu that's left open would lie on the words behind it. */
  [popover] { display: none; }

  /* The look only paints over the page behind a dialog, which would still take all its sheets. */
  .sheet:has(dialog:modal) { contain: strict; }

  /* Space after the last words could spill onto a sheet of its own. */
  .sheet, .part:last-child, dialog:modal { padding-bottom: 0; }
}

/* Nothing is faded where it's already harder to see. */
@media print, (forced-colors: active) {
  button:disabled, i { opacity: 1 !important; }
}

@media (forced-colors: active) {
  :root { --faint: light-dark(#8d877a, #9a9da5); --yellow: light-dark(#b58500, #f5c842); }

  /* Every <i> is a bar, a mark or a legend's key, and keeps the color that says what it is. */
  i { forced-color-adjust: none; }

  /* The look would fill a picked button with the highlight, which would swallow its bar. */
  .plain[aria-pressed="true"] {
    --foreground: CanvasText;
    --muted-foreground: CanvasText;
    background: Canvas !important;
    color: CanvasText;
    box-shadow: inset 0 0 0 3px Highlight !important;
  }
}
