ul { margin: 0; padding: 0; list-style: none; }

li {
  display: grid;
  grid-template-columns: 1fr auto;
  margin: 0;
  padding-block: 0.6rem;
  break-inside: avoid;
  overflow-wrap: anywhere;
}

li + li { border-top: 1px solid var(--border); }
li p { grid-column: 1 / -1; margin: 0.2rem 0 0; font: 1rem / 1.3 var(--font-heading); }
h3 { display: flex; align-items: center; gap: 0.5rem; margin: 0; font-size: 0.95rem; }
small { color: var(--muted-foreground); font-weight: 400; }
