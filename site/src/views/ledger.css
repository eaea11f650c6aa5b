.maker { display: grid; grid-template-columns: 7.5rem 1fr; align-items: center; gap: 0.2rem 0.5rem; }
.maker b { overflow-wrap: anywhere; white-space: normal; }
.bar { display: flex; height: 1.35rem; }

.bar span {
  width: calc(var(--length) / var(--longest) * 100%);
  box-shadow: inset -1px 0 var(--background);
  transition: width 0.3s;
}

.cleaning { background: var(--wash); }
.balance { margin: 0.7rem 0 0; font: 1rem var(--font-heading); text-align: right; }
.ledger :global(table) { min-width: 0; }
.ledger :global(th + th) { width: 5.9rem; }
.ledger :global(th:last-child) { width: 4.2rem; }
.ledger :global(td:last-child) { font-weight: 700; }

@media (max-width: 46rem) {
  .maker { grid-template-columns: 1fr; }
  .bar { height: 0.8rem; }
  .ledger :global(th + th) { width: 4.8rem; padding-inline: 0; }
  .ledger :global(th button) { font-size: 0.7rem; }
  .ledger :global(td + td) { padding-inline: 0; }
}
