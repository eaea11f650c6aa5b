.replay { display: flex; flex-wrap: wrap; align-items: center; gap: 0.5rem 1rem; margin-top: 0.8rem; }
.replay > button:first-child { min-width: 10.5rem; }
input { flex: 0 1 9rem; width: 9rem; }
p { flex: 1 1 20rem; margin: 0; font: italic 1rem var(--font-heading); overflow-wrap: anywhere; }

/* The caption stays, so that a round isn't mistaken for the finished plan. */
@media print {
  button, input { display: none; }
}
