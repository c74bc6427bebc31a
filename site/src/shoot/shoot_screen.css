.sides { display: grid; grid-template-columns: 21rem minmax(0, 1fr); gap: 1.75rem; align-items: start; }
.controls { position: sticky; top: 1.25rem; max-height: calc(100vh - 2.5rem); overflow-y: auto; }
.results { display: grid; grid-template-columns: minmax(0, 1fr); gap: 1rem; }
h3 { font-size: 1.15rem; }
.panel { margin: 0; padding: 0; }

.idle { display: grid; gap: 0.6rem; padding: 4rem 2rem; text-align: center; }

@media (width < 900px) {
  .sides { grid-template-columns: minmax(0, 1fr); }
  .controls { position: static; max-height: none; }
}

@media print {
  .sides { display: block; }
  .controls, .details { display: none; }
}
