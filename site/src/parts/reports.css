.report { display: grid; grid-template-columns: minmax(0, 1fr) auto; align-items: center; gap: 0.25rem 1rem; margin-bottom: 1rem; overflow-wrap: anywhere; }
ul { grid-column: 1 / -1; max-height: 12rem; margin: 0; overflow-y: auto; }
li { margin: 0; }

@media print {
  .report { display: none; }
}
