section { display: grid; gap: 0.7rem; }
h3 { font-size: 1.25rem; }
form { display: flex; gap: 0.4rem; margin: 0; }
form input { min-width: 0; }
.range-name { width: 16rem; }

.options { display: grid; grid-template-columns: repeat(auto-fill, minmax(min(12.5rem, 100%), 1fr)); gap: 0.75rem; margin: 0; padding: 0; list-style: none; outline: none; }
.option { display: grid; gap: 0.5rem; margin: 0; padding: 0.6rem; }

.title { display: flex; gap: 0.2rem; }
.title input { flex: 1; width: 0; font-weight: 600; }
.title input:not(:hover, :focus) { border-color: transparent; box-shadow: none; background: none; }
.unlisted { position: sticky; top: 0.5rem; z-index: 1; align-items: center; padding: 0.7rem 1rem; border-color: var(--primary); }

@media (width < 600px) {
  .options { grid-template-columns: repeat(2, minmax(0, 1fr)); gap: 0.5rem; }
  .title input { padding-inline: 0.2rem; }
}
