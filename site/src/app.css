.top {
  display: flex;
  flex-wrap: wrap;
  align-items: center;
  gap: 0 2rem;
  padding: 0 1.5rem;
  background: var(--sheet);
  border-bottom: 1px solid var(--border);
}
h1 { display: flex; align-items: center; gap: 0.6rem; min-height: 3.6rem; font-size: 1.2rem; }

.screens { align-self: stretch; border: 0; box-shadow: none; }

main { max-width: 92rem; margin: 0 auto; padding: 1.25rem 1.5rem; }
main > :global([role="tabpanel"]) { margin: 0; padding: 0; }

@media (width < 1050px) {
  .top { gap: 0; padding: 0 0.9rem; }
  h1 { font-size: 1rem; }
  .screens { order: 1; width: 100%; }
  main { padding: 1rem 0.9rem; }
}

@media (width < 480px) {
  .screens { justify-content: space-between; gap: 0; }
  .screens :global([role="tab"]) { padding-inline: 0.15rem; font-size: 0.85rem; }
  h1 { flex: 1 1 0; gap: 0.5rem; font-size: 0.95rem; line-height: 1.1; }
}

@media print {
  .top { display: none; }
  main { padding: 0; }
}
.alert { margin-bottom: 1rem; }
