.cameras { display: grid; grid-template-columns: repeat(auto-fill, minmax(min(18rem, 100%), 1fr)); gap: 1rem; outline: none; }
.camera { display: grid; align-content: start; gap: 0.9rem; padding: 1rem; }

.title { display: flex; gap: 0.4rem; }
.title input { flex: 1; min-width: 0; font-weight: 600; }

fieldset { display: flex; flex-flow: row wrap; gap: 0.4rem 1.25rem; margin: 0; padding: 0; border: 0; }
.costs { display: grid; grid-template-columns: 1.2fr 1fr; gap: 0.75rem; }
.costs input { width: 100%; }

.coverage { display: flex; align-items: baseline; gap: 0.5rem; padding-top: 0.75rem; border-top: 1px solid var(--border); font-size: 0.88rem; }
