.sides { display: grid; grid-template-columns: 21rem minmax(0, 1fr); gap: 1.75rem; align-items: start; }
.outline { position: sticky; top: 1.25rem; display: grid; grid-template: minmax(0, 1fr) / minmax(0, 1fr); height: calc(100dvh - 6.5rem); }
.detail { display: grid; grid-template-columns: minmax(0, 1fr); gap: 0.75rem; }

.welcome { display: grid; justify-items: center; gap: 0.9rem; padding: 4rem 2rem; text-align: center; }
.welcome p { max-width: 32rem; }

.crumbs { display: flex; flex-wrap: wrap; align-items: center; gap: 0.45rem; font-size: 0.9rem; color: var(--muted-foreground); }

@media (width < 900px) {
  .sides { grid-template-columns: minmax(0, 1fr); gap: 1rem; }
  .outline { position: static; height: max(17rem, 42dvh); }
}
