/* A sketch stands for a photograph, so it keeps its colors in dark mode. */
.sketch { display: block; width: 100%; border-radius: 8px; }
.weaves { position: absolute; width: 0; height: 0; }

.wall { fill: #f5efe4; }
.floor { fill: #e7dcc8; }
.shadow { fill: #5b4422; opacity: 0.13; }
.rug { fill: #fbf8f1; stroke: #fbf8f1; stroke-width: 7; stroke-dasharray: 0 5; stroke-linecap: round; }
.prop { fill: none; stroke: #bfb097; stroke-width: 1.5; stroke-linejoin: round; stroke-linecap: round; }
.shade { fill: #fffaf0; }

.pad, .leg {
  fill: currentColor;
  stroke: color-mix(in oklab, currentColor, black 38%);
  stroke-width: 1;
  vector-effect: non-scaling-stroke;
}
.pad.shaded { fill: color-mix(in oklab, currentColor, black 13%); }
.pad.lit { fill: color-mix(in oklab, currentColor, white 9%); }

.nap { fill: none; }
[data-weave="velvet"] .nap { fill: url(#weave-velvet); }
[data-weave="linen"] .nap { fill: url(#weave-linen); }
[data-weave="boucle"] .nap { fill: url(#weave-boucle); }
[data-weave="cord"] .nap { fill: url(#weave-cord); }
[data-weave="check"] .nap { fill: url(#weave-check); }
[data-weave="leather"] .nap { fill: url(#weave-leather); }

.mistake {
  fill: none;
  stroke: #e0321c;
  stroke-width: 2.6;
  stroke-linecap: round;
  filter: drop-shadow(0 0 0.7px white) drop-shadow(0 0 0.7px white) drop-shadow(0 0 0.7px white);
}
