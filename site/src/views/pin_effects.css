.pin-effects { margin-top: 1.2rem; padding: 1rem 1.2rem; background: var(--panel); break-inside: avoid; }
header { display: flex; flex-wrap: wrap; align-items: baseline; gap: 0.2rem 1rem; margin-bottom: 0.6rem; }
header p { flex: 1 1 12rem; color: var(--muted-foreground); font-size: 0.85rem; }
h2 { margin: 0; font: 700 1.35rem var(--font-heading); }
p { margin: 0; overflow-wrap: anywhere; }

ul {
  display: grid;
  grid-template-columns: repeat(auto-fit, minmax(8.5rem, 1fr));
  gap: 1rem;
  margin: 0;
  padding: 0;
  list-style: none;
}

li { margin: 0; color: var(--muted-foreground); font-size: 0.8rem; }
li p { color: var(--foreground); font: 1rem / 1.25 var(--font-heading); }
strong { font: 700 1.8rem var(--font-heading); }
small { font-size: inherit; }
.gain strong { color: light-dark(#23703f, #7fd09b); }
.loss strong { color: light-dark(#b3243f, #f58a9d); }
