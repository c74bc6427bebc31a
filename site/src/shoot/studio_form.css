.studio { display: grid; gap: 0.9rem; }
h2 { font-size: 1.15rem; }

.length { display: grid; gap: 0.2rem; }
.length strong { font: 600 2rem var(--font-heading); }

.minutes { display: flex; justify-content: space-between; align-items: center; gap: 0.75rem; }
.minutes .input { flex: none; width: 6.2rem; padding-inline-end: 0.6rem; font-weight: 400; }
.minutes small { display: block; font-weight: 400; color: var(--muted-foreground); }
.minutes input { min-width: 0; text-align: end; }

details { font-size: 0.85rem; }
ul { max-height: 14rem; margin: 0; padding: 0; overflow-y: auto; list-style: none; }
li { display: flex; justify-content: space-between; align-items: center; gap: 0.5rem; }
li button { flex: none; }
