.view { display: flex; flex-direction: column; gap: 0.6rem; padding: 1rem; }
.view[data-verdict="misleading"] { border-color: color-mix(in oklab, var(--tone) 55%, var(--sheet)); }
.view.dropping { outline: 2px dashed var(--primary); }

header { display: flex; justify-content: space-between; align-items: center; gap: 0.75rem; }
h3 { font-size: 1.1rem; overflow-wrap: anywhere; }
footer { display: flex; flex-wrap: wrap; gap: 0.4rem; }

.pill {
  flex: none;
  padding: 0.1rem 0.6rem;
  border-radius: 1rem;
  font-size: 0.78rem;
  font-weight: 600;
  color: color-mix(in oklab, var(--tone) 75%, var(--foreground));
  background: color-mix(in oklab, var(--tone) 14%, var(--sheet));
}

.source {
  margin-top: auto;
  padding-top: 0.6rem;
  border-top: 1px solid var(--border);
  font-size: 0.82rem;
  color: var(--muted-foreground);
  overflow-wrap: anywhere;
}
.source button { font: inherit; text-align: start; white-space: normal; }
