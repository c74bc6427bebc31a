.pane { display: flex; flex-direction: column; gap: 0.5rem; padding: 0.6rem; }

.whole { display: flex; justify-content: space-between; align-items: baseline; gap: 0.5rem; padding: 0.5rem 0.6rem; border-radius: 8px; text-align: start; overflow-wrap: anywhere; }
.whole:hover, .whole[aria-pressed="true"] { background: var(--accent); }
.whole small { flex: none; }

.tree { flex: 1; min-height: 0; }

.line { display: flex; flex: 1; align-items: center; gap: 0.45rem; min-width: 0; }
.name { flex: 1; overflow: hidden; text-overflow: ellipsis; white-space: nowrap; }
.verdict, .own { display: flex; color: var(--muted-foreground); }
.figure { min-width: 2.6em; text-align: end; font-size: 0.8rem; font-variant-numeric: tabular-nums; color: var(--muted-foreground); }

.bar { flex: none; width: 3.2rem; height: 5px; border-radius: 3px; overflow: hidden; background: var(--misleading); }
.bar span { display: block; height: 100%; background: var(--accurate); box-shadow: 1px 0 var(--sheet); }

.commands { display: flex; gap: 0.35rem; padding: 0 0.2rem; }
.commands button { flex: 1 1 auto; }
.hint { padding: 0.5rem 0.6rem 0.1rem; border-top: 1px solid var(--border); font-size: 0.76rem; }

@media (width < 900px) {
  .hint { display: none; }
}
