.photo { display: block; width: 100%; aspect-ratio: 240 / 150; object-fit: contain; border-radius: 8px; background: var(--muted); }

.working { display: flex; align-items: center; gap: 1rem; margin-bottom: 1rem; white-space: nowrap; font-variant-numeric: tabular-nums; }
progress { flex: 1; min-width: 0; }

@media print {
  .working { display: none; }
}
