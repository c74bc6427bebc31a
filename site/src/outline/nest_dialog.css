.effect { display: grid; gap: 0.4rem; padding: 0.85rem; border-radius: 10px; background: var(--muted); }
dl { display: grid; grid-template-columns: repeat(3, 1fr); gap: 0.5rem; margin: 0; }
dl div { display: block; }
dd { margin: 0; font-weight: 600; font-variant-numeric: tabular-nums; }
