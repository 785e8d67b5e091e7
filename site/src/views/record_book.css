.note { margin: 0.75rem 0; color: var(--muted-foreground); font-size: 0.9rem; }
.note b { color: var(--foreground); }
