.note { margin: 0.75rem 0; color: var(--muted-foreground); font-size: 0.9rem; }
.note b { color: var(--foreground); }

/* A table with no rows ends in empty space, which mustn't be all that's on the last sheet. */
.records :global(.table-layout:has(.table-message)) { break-inside: avoid; }
