.comparison { display: grid; grid-template-columns: 1fr 1fr; gap: 0.5rem; }
figure { margin: 0; min-width: 0; }
figcaption { display: grid; margin-top: 0.4rem; font-size: 0.82rem; line-height: 1.4; color: var(--foreground); overflow-wrap: anywhere; }

.wrong { color: var(--misleading); font-weight: 600; }
.wrong::before { content: "✕ " / "wrong: "; }

.gap {
  display: grid;
  place-content: center;
  aspect-ratio: 240 / 150;
  border: 1.5px dashed var(--missing);
  border-radius: 8px;
  color: var(--muted-foreground);
}

/* Where there's a real photograph, the sketch shrinks into its corner. */
.frame { position: relative; }
.frame:has(> :global(img)) > :global(svg) { position: absolute; right: 4px; bottom: 4px; width: 42%; outline: 2px solid var(--sheet); }
