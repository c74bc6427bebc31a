.scroller { overflow-x: auto; }

.map {
  display: grid;
  grid-template-columns: max-content max-content repeat(var(--columns), minmax(1.25rem, 2rem));
  padding-inline-end: 2.8rem;
  min-width: min-content;
  font-size: 0.74rem;
}

.fabric { grid-row: 1; position: relative; display: grid; align-content: end; height: 6.1rem; padding: 0 1px 4px; }
.fabric .name {
  position: absolute;
  bottom: 0.85rem;
  left: 50%;
  max-width: 6rem;
  overflow: hidden;
  text-overflow: ellipsis;
  white-space: nowrap;
  rotate: -52deg;
  transform-origin: 0 50%;
  color: var(--muted-foreground);
}
.swatch { height: 0.7rem; border-radius: 3px; box-shadow: inset 0 0 0 1px #8884; }

.size, .legs { display: flex; align-items: center; max-width: 9rem; padding-inline-end: 0.7rem; white-space: nowrap; overflow: hidden; }
.size { grid-column: 1; font-weight: 600; }
.legs { grid-column: 2; color: var(--muted-foreground); }
.rule { grid-column: 1 / -1; border-top: 1px solid var(--border); }

.cell { display: grid; grid-template-columns: 100%; place-items: center; width: 100%; min-height: 0; aspect-ratio: 1; padding: 0; border-radius: 5px; }
.cell:hover { background: var(--accent); }
.cell[data-verdict="accurate"] .mark { opacity: 0.55; }
