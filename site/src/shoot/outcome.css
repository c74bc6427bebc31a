.meters { display: grid; gap: 1.25rem; }
section { display: grid; gap: 0.45rem; }
strong { font-size: 1.05rem; font-variant-numeric: tabular-nums; }

.track { display: flex; height: 1.6rem; overflow: hidden; border-radius: 6px; background: var(--muted); }
.track span { flex: none; background: var(--tone); box-shadow: inset -1px 0 var(--sheet); }
.gain .track { height: 0.8rem; }
.gain .track span { transition: width 0.3s; }
