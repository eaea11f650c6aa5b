.allergens { display: grid; gap: 0.35rem; }
.colors { --swatch-size: 1.5rem; display: flex; flex-wrap: wrap; gap: 0.35rem; }
.colors label { position: relative; display: flex; min-height: 0; padding: 0; border-radius: 50%; }
.colors input { position: absolute; inset: 0; width: 100%; height: 100%; margin: 0; opacity: 0; }
.colors label:has(:checked) { outline: 2px solid var(--foreground); outline-offset: 2px; }
.colors label:has(:focus-visible) { outline: 3px solid var(--primary-text); }
