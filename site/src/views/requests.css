.requests { margin-top: 3rem; }

.makers {
  display: grid;
  grid-template-columns: repeat(auto-fill, minmax(min(21rem, 100%), 1fr));
  gap: 1rem;
  margin-top: 1rem;
}

.wish-list { display: flex; flex-direction: column; gap: 0.5rem; padding: 0.8rem; background: var(--panel); }
header { display: flex; align-items: center; justify-content: space-between; }
h3 { margin: 0; font: 700 1.2rem var(--font-heading); overflow-wrap: anywhere; }
.limits { display: flex; flex-wrap: wrap; gap: 0 1rem; margin: 0; padding: 0; list-style: none; }
.limits li { margin: 0; color: var(--muted-foreground); font-size: 0.85rem; }
.wish { --swatch-size: 1.3rem; display: flex; flex: 1; align-items: center; gap: 0.5rem; }
.wish > div { flex: 1; line-height: 1.25; overflow-wrap: anywhere; }
.wish small { display: block; color: var(--muted-foreground); }

@media print {
  .requests { display: none; }
}
