@import "stet/look";

@palette { color: #2f5d50; gray: warm }

:root {
  --radius: 10px;
  --font-heading: "Iowan Old Style", "Palatino Linotype", Palatino, Georgia, serif;
  --paper: light-dark(#faf7f1, #171614);
  --sheet: light-dark(#fff, #211f1c);

  /* Each verdict has one color wherever it appears. */
  --accurate: light-dark(#4f8a6d, #6db391);
  --misleading: light-dark(#c93d26, #f4806a);
  --missing: light-dark(#8a8378, #9b948a);
  --repaired: light-dark(#2563c9, #7fb0ff);
}

html, body { background: var(--paper); }
h1, h2, h3, p { margin: 0; }
h1, h2, h3 { font-family: var(--font-heading); letter-spacing: -0.01em; }

[data-verdict="accurate"] { --tone: var(--accurate); }
[data-verdict="misleading"] { --tone: var(--misleading); }
[data-verdict="missing"] { --tone: var(--missing); }
[data-verdict="repaired"] { --tone: var(--repaired); }

.sheet {
  --background: var(--sheet);
  padding: 1.25rem;
  min-width: 0;
  background: var(--sheet);
  border: 1px solid var(--border);
  border-radius: 14px;
}

.headline { font-size: clamp(1.5rem, 2.6vw, 2.15rem); line-height: 1.15; font-weight: 600; text-wrap: balance; }
.headline em { font-style: normal; color: var(--tone); }

.eyebrow {
  font: 600 0.72rem var(--font-sans);
  letter-spacing: 0.06em;
  text-transform: uppercase;
  color: var(--muted-foreground);
}

/* A verdict's mark differs in shape as well as color. */
.mark { display: inline-block; flex: none; width: 0.7em; aspect-ratio: 1; border-radius: 50%; background: var(--tone); }
[data-verdict="misleading"] > .mark { border-radius: 18%; rotate: 45deg; scale: 0.9; }
[data-verdict="missing"] > .mark { background: none; border: 2px solid var(--tone); }
[data-verdict="repaired"] > .mark { border-radius: 18%; }

.legend { display: flex; flex-wrap: wrap; gap: 0.25rem 1.5rem; margin: 0; padding: 0; list-style: none; font-size: 0.9rem; color: var(--muted-foreground); }
.legend li { margin: 0; }
.legend .mark { margin-inline-end: 0.45em; }
.legend strong { color: var(--foreground); font-weight: 600; }

/* A section's heading, with a note or buttons at the far end. */
.caption { display: flex; flex-wrap: wrap; justify-content: space-between; align-items: baseline; gap: 0.25rem 1rem; }

input:user-invalid { border-color: var(--misleading); }

[data-activity="setup"] { --tone: light-dark(#a39b8e, #7d766b); }
[data-activity="move"] { --tone: light-dark(#8a5a3b, #b98563); }
[data-activity="relight"] { --tone: light-dark(#e0a526, #e8bb55); }
[data-activity="shoot"] { --tone: var(--repaired); }
[data-activity="rest"] { --tone: light-dark(#9440a8, #d49ae6); }

.track, .mark { print-color-adjust: exact; }

/* A screen that's one column, under a heading. */
.screen { display: grid; grid-template-columns: minmax(0, 1fr); gap: 1.25rem; }
.screen > .caption { align-items: center; }
.screen hgroup { display: grid; flex: 1 1 20rem; gap: 0.3rem; }
