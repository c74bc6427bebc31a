.photo { display: block; width: 100%; aspect-ratio: 240 / 150; object-fit: contain; border-radius: 8px; background: var(--muted); }
