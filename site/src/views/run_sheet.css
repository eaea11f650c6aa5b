.run-sheet { width: 54rem; }
.run-sheet :global(table) { min-width: 0; }
.run-sheet :global(tr:has(.cleaning)) { --row-background: var(--rinse); }
h2 { margin: 0; }
h3 { margin: 1.4rem 0 0; font: 700 1.25rem var(--font-heading); break-after: avoid; }
span { white-space: normal; }
