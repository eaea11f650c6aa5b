.limit { display: grid; grid-template-columns: 6rem 1fr; align-items: center; gap: 0.3rem 0.6rem; }
.limit .pair { grid-column: 1 / -1; gap: 0.6rem; margin-bottom: 0.4rem; }
.pair label { gap: 0.1rem; color: var(--muted-foreground); }
