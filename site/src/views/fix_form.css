.fix-form {
  display: grid;
  grid-template-columns: repeat(2, minmax(0, 1fr));
  gap: 0.4rem 0.5rem;
  align-items: end;
  max-width: none;
  margin: 0;
  break-inside: avoid;
}

h3 { grid-column: 1 / -1; }
label { gap: 0.15rem; margin: 0; font-size: 0.8rem; }
select, button { align-self: end; width: 100%; margin: 0; }

@media print, (38rem < width <= 62rem) {
  .fix-form { grid-template-columns: repeat(4, minmax(0, 1fr)); }
}
