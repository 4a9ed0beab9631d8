.sheet {
  /* This is about a pixel on the screen, whatever the zoom. */
  --hair: calc(10px * var(--boost) / var(--zoom));
  overflow: hidden;
  border-radius: 14px;
  background: var(--sea);
  box-shadow: 0 0 0 1px #0002;

  .zoomable-frame { background: none }

  /* Land that shows between the zoom buttons can be picked. */
  .zoomable-buttons { pointer-events: none; > * { pointer-events: auto } }
  &:has(#map:focus-visible) { outline: 2px solid var(--ring); outline-offset: 2px }
}

@media (width < 36rem) {
  /* The zoom buttons get a strip of their own, or they would cover whole regions. */
  .sheet > div { padding-bottom: 2.25rem }
}

#map {
  display: block;
  width: 100%;
  outline: none;
  cursor: crosshair;
  stroke-linecap: round;
  stroke-linejoin: round;
  user-select: none;

  /* A click is judged by where it lands, and never by what's drawn there. */
  * { pointer-events: none }
}

.unzoomed { scale: calc(var(--boost) / var(--zoom)) }
.graticule { stroke: light-dark(#fff5, #fff1); stroke-width: var(--hair) }
.crosshair { stroke: #c0271a; stroke-width: 30px }

.shallows, .surf, .coast, .border { fill: none }

/* The fog in quiz_map.stet has to reach as far as this does. */
.shallows { stroke: light-dark(#b8d8d8, #21454f); stroke-width: calc(var(--hair) * 38) }
.surf { stroke: light-dark(#cbe4e0, #2a545d); stroke-width: calc(var(--hair) * 16) }
.coast { stroke: light-dark(#4a5a55, #0d1a1e); stroke-width: calc(var(--hair) * 4.4) }

/* The stroke hides the seam between two fills, which would show an erased border. */
.region, .under-grey {
  fill: var(--shade);
  stroke: var(--shade);
  stroke-width: calc(var(--hair) * 1.8);
  transition: fill 0.5s, stroke 0.5s;
}

.cleared { mask: url(#clearings) }
.clearing { fill: url(#clearing) }

.hairline { fill: none; stroke: #3d342360; stroke-width: calc(var(--hair) * 0.8) }

.border {
  stroke: var(--ink);
  stroke-width: calc(var(--hair) * 1.2);
  transition: opacity 0.5s;

  &.drawn { opacity: 0.8 }
  &.faint { opacity: 0.55; stroke-dasharray: var(--hair) calc(var(--hair) * 6) }
  &.erased { opacity: 0 }
}

.dot { fill: var(--mark) }

.highlight {
  stroke-width: calc(var(--hair) * 2);

  &.chosen { fill: #f6c64f; stroke: #6d4c06 }
  &.right { fill: #8cf0b4; stroke: #14532f; stroke-width: calc(var(--hair) * 3.5) }
  &.wrong { fill: #f0917f; stroke: #8c2417 }
  &.neighbor { fill: #f7d9ab; stroke: #9c5a08 }
  &.lookalike { fill: #d3bff0; stroke: #6f47a8 }
}

.leader { stroke: var(--mark); stroke-width: 14px }

/* The sizes in lettering.stet go by this font size. */
.label {
  fill: #2a2315;
  stroke: #fffaebcc;
  stroke-width: 36px;
  paint-order: stroke;
  font: 600 175px var(--font-heading);
  text-anchor: middle;
  dominant-baseline: central;
}

/* In a unit's question, a mark may be on grey land. It's dark with a pale edge, to read anywhere. */
.on-grey {
  --mark: var(--ink);
  --edge: #fffaeb;

  .dot { stroke: var(--edge); stroke-width: calc(var(--hair) * 3); paint-order: stroke }
  .leader-edge { stroke: var(--edge); stroke-width: 40px }
  .label { stroke: var(--edge) }
}

.silhouette { display: block; fill: var(--shape); stroke: none }

@media (prefers-reduced-motion: reduce) {
  .app * { animation: none !important; transition: none !important }
}
