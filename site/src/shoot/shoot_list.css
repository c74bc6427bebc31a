.shoot-list { display: grid; grid-template-columns: minmax(0, 1fr); gap: 0.5rem; }
.shoot-list > header { align-items: center; margin-bottom: 0.25rem; }
hgroup { flex: 1 1 20rem; }
h3 { font-size: 1.15rem; }

.block { display: grid; gap: 0.35rem; margin: 0; padding: 0.6rem 1rem; list-style: none; break-inside: avoid; }
.step { display: grid; grid-template-columns: 2.6rem 6rem minmax(0, 1fr) 3.4rem; align-items: center; gap: 0.9rem; margin: 0; font-size: 0.9rem; }
.work { display: flex; flex-wrap: wrap; justify-content: space-between; align-items: center; gap: 0 1rem; overflow-wrap: anywhere; }
.symbol { display: flex; justify-content: center; font-size: 1.1rem; color: var(--tone); }
time, .minutes { font-size: 0.85rem; font-variant-numeric: tabular-nums; color: var(--muted-foreground); }
.minutes { text-align: end; white-space: nowrap; }

.step:first-child .task { font-size: 1rem; font-weight: 600; }
.step:not(:first-child, [data-activity="shoot"], [data-activity="rest"]) .task { color: var(--muted-foreground); }
.step[data-activity="rest"] .task { font-weight: 600; color: var(--tone); }
.work > .commands { color: var(--muted-foreground); font-weight: 400; }

.credit { font-size: 0.85rem; text-align: start; white-space: normal; }
.taken { display: flex; align-items: center; gap: 0.3rem; color: var(--accurate); font-weight: 600; }
.link.credit { max-width: 100%; color: var(--repaired); font-weight: 600; }

.repaired { display: grid; gap: 0.3rem; margin: 0; padding: 0; font-size: 0.85rem; }
.repaired li { display: flex; justify-content: space-between; gap: 0.75rem; margin: 0; }
.repaired button { font: inherit; text-align: start; white-space: normal; }

.end-of-day { display: flex; gap: 1.6rem; align-items: baseline; padding: 0.3rem 1rem; font-weight: 600; }
.end-of-day time { font-weight: 400; }

@media (width < 600px) {
  .block { padding: 0.6rem; }
  .step { grid-template-columns: 2.1rem 3.6rem minmax(0, 1fr) auto; gap: 0.5rem; }
  .work > .commands { padding-inline: 0; }
}

@media print {
  .commands { display: none; }
}
