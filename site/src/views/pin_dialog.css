.pin-dialog { width: 42rem; }
h2 { --swatch-size: 1.4rem; display: flex; align-items: center; gap: 0.6rem; }
.about { color: var(--muted-foreground); }
ul { margin: 0.8rem 0; padding: 0; border-top: 1px solid var(--border); }

li {
  display: grid;
  grid-template-columns: 13rem 1fr;
  align-items: center;
  gap: 0.4rem 1rem;
  margin: 0;
  padding-block: 0.7rem;
  border-bottom: 1px solid var(--border);
}

li button { justify-content: start; }
li p { margin: 0; font: 1rem / 1.3 var(--font-heading); }

@media (max-width: 36rem) {
  li { grid-template-columns: 1fr; }
}
