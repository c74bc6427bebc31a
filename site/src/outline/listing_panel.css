.listing { display: grid; gap: 1rem; }
.listing > header { display: grid; gap: 0.4rem; }

.diagnosis { display: flex; align-items: center; gap: 0.5em; color: var(--tone); font-weight: 600; }

.views { display: grid; grid-template-columns: repeat(auto-fill, minmax(min(23rem, 100%), 1fr)); gap: 0.75rem; }
.view { display: flex; flex-direction: column; gap: 0.7rem; padding: 1rem; }
.view[data-verdict="misleading"] { border-color: color-mix(in oklab, var(--tone) 55%, var(--sheet)); }
.view header, .view footer { display: flex; justify-content: space-between; align-items: center; gap: 0.75rem; }
.view footer { margin-top: auto; padding-top: 0.6rem; border-top: 1px solid var(--border); }
h3 { font-size: 1.1rem; overflow-wrap: anywhere; }

.pill {
  flex: none;
  padding: 0.1rem 0.6rem;
  border-radius: 1rem;
  font-size: 0.78rem;
  font-weight: 600;
  color: color-mix(in oklab, var(--tone) 75%, var(--foreground));
  background: color-mix(in oklab, var(--tone) 14%, var(--sheet));
}

.source { font-size: 0.82rem; color: var(--muted-foreground); overflow-wrap: anywhere; }
.source button { font: inherit; text-align: start; }
.view footer > button { flex: none; }

.settings { display: flex; flex-wrap: wrap; align-items: center; gap: 0.5rem 1.5rem; }
.visits { display: flex; align-items: center; gap: 0.5rem; }
.visits input { width: 7rem; }
