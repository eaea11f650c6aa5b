.method { margin-top: 3rem; break-inside: avoid; }
div { display: grid; grid-template-columns: repeat(auto-fit, minmax(min(19rem, 100%), 1fr)); gap: 0.8rem 2rem; }
p { margin: 0; color: var(--muted-foreground); font: 0.98rem / 1.35 var(--font-heading); }
b { color: var(--foreground); }
