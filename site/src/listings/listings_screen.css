.title { font-weight: 600; text-align: start; white-space: normal; }
.verdict { display: inline-flex; align-items: center; gap: 0.45em; }

.thumbnails { display: inline-grid; grid-template-columns: 5.5rem 5.5rem; gap: 0.3rem; vertical-align: middle; }
.gap { border: 1.5px dashed var(--missing); border-radius: 8px; }
