.stage { position: relative }
.covered .sheet { visibility: hidden }

.lone {
  position: absolute;
  inset: 0;
  padding: 8%;
  border: 1px solid var(--rule);
  border-radius: 14px;
  background: radial-gradient(circle, var(--panel) 35%, color-mix(in srgb, var(--shape) 14%, var(--panel)));

  .silhouette { width: 100%; height: 100%; animation: appear 0.3s }
}

.fog { fill: url(#fog) }
.pin circle { fill: #9c5a08 }
.pin text { fill: white; font: 700 200px var(--font-sans); text-anchor: middle; dominant-baseline: central }

.tray {
  display: flex;
  justify-content: space-evenly;
  gap: 0.5rem;
  padding: 0.75rem;
  border-radius: var(--radius);
  background: var(--paper);

  .silhouette { width: 7.5rem; height: 7.5rem; margin-inline: auto }
  figure .silhouette { width: 6rem; height: 6rem; fill: currentColor }
  figcaption { font-weight: 600; text-align: center; color: inherit }
  .right { color: var(--right) }
  .missed { color: light-dark(#96690a, #f6c64f) }
  .wrong { color: var(--wrong) }
}

.loose {
  outline: 2px dashed color-mix(in srgb, var(--shape) 45%, transparent);
  outline-offset: -2px;
  cursor: grab;
  touch-action: none;
  user-select: none;

  .silhouette { filter: drop-shadow(0 3px 3px #0005) }
  &.lifted { cursor: grabbing }
  &.lifted > .silhouette { opacity: 0.15 }
}

.in-hand { position: fixed; z-index: 5; translate: -50% -50%; pointer-events: none }
.piece { fill: #6f47a8b0; stroke: #40246b; stroke-width: calc(var(--hair) * 2) }

.trophy svg { width: 5rem; height: 5rem; margin: 1rem; color: #c8921a; stroke-width: 1.2 }

.clues { margin: 0 }

.clue {
  display: flex;
  align-items: center;
  gap: 0.35rem;
  margin: 0;
  padding: 0.15rem 0.6rem;
  border-radius: 1rem;
  background: color-mix(in srgb, currentColor 11%, transparent);
  color: var(--muted-foreground);
  font-size: 0.78rem;
  font-weight: 600;

  &.shape { color: var(--shape) }
  &.neighbors { color: var(--neighbors) }
}

.drill-banner {
  display: flex;
  align-items: center;
  justify-content: space-between;
  margin: -0.5rem 0 0;
  padding-bottom: 0.6rem;
  border-bottom: 1px solid var(--rule);

  span { display: block; color: var(--muted-foreground) }
}

.verdict {
  &.right { color: var(--right) }
  &.next_door { color: var(--neighbors) }
  &.lookalike { color: var(--shape) }
}

.detail { font-size: 1rem }
.prompt > button { margin-top: auto; order: 1 }
.prompt > button + button { margin-top: 0 }

.scores {
  display: flex;
  justify-content: space-evenly;

  p { display: flex; align-items: center; gap: 0.35rem }
}

.pip { width: 0.8rem; height: 0.8rem; border: 2px solid var(--right); border-radius: 50% }
.pip.earned { background: var(--right) }

.news {
  padding: 0.6rem 0.8rem;
  border-radius: var(--radius);
  background: color-mix(in srgb, var(--primary) 13%, transparent);
  font-weight: 500;
}

@keyframes appear {
  from { opacity: 0; scale: 0.94 }
}

@media (width < 56rem) {
  .tray .silhouette, .tray figure .silhouette { width: 4.5rem; height: 4.5rem }
}
