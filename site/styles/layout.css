html, body { background: var(--paper) }
h1, h2, h3 { font-family: var(--font-heading) }
.app :where(h1, h2, h3, p, figure) { margin: 0 }

.app {
  /* The map is as large as it can be while all of it is in the window. */
  --map-width: max(34rem, (100dvh - 6.5rem) * 10 / 7);
  max-width: calc(var(--map-width) + 25.5rem);
  margin-inline: auto;
  padding: 0 1.25rem 1.25rem;
}

.masthead {
  display: flex;
  align-items: center;
  gap: 0 1rem;
  min-height: 4.5rem;

  h1 { display: flex; align-items: center; gap: 0.5rem; font-size: 1.5rem; white-space: nowrap }
  h1 svg { color: var(--primary-text) }
}

.map-title {
  flex: 1;
  overflow: hidden;
  padding-inline-start: 1rem;
  border-inline-start: 1px solid var(--rule);
  color: var(--muted-foreground);
  font: italic 1.2rem var(--font-heading);
  text-overflow: ellipsis;
  white-space: nowrap;
}

.desk {
  display: grid;
  grid-template: "map prompt" 1fr "map side" auto / minmax(0, 1fr) 22rem;
  gap: 1rem;

  > :first-child { grid-area: map; align-self: start }
}

.panel {
  display: flex;
  flex-direction: column;
  gap: 0.75rem;
  min-width: 0;
  padding: 1.25rem;
  border: 1px solid var(--rule);
  border-radius: 14px;
  background: var(--panel);

  h2 { font-size: 1.9rem; line-height: 1.1; overflow-wrap: anywhere }
}

.prompt { grid-area: prompt; outline: none }

.eyebrow {
  color: var(--muted-foreground);
  font: 600 0.75rem var(--font-sans);
  letter-spacing: 0.09em;
  text-transform: uppercase;

  &.neighbor { color: var(--neighbors) }
  &.lookalike { color: var(--shape) }
}

.one-line {
  display: flex;
  flex-direction: row;
  gap: 0.5rem;

  input { flex: 1; min-width: 0 }
  button { flex: none }
}

.titled-shape {
  display: flex;
  align-items: center;
  justify-content: space-between;
  gap: 1rem;

  .silhouette { flex: none; width: 5rem }
}

.chips {
  display: flex;
  flex-wrap: wrap;
  gap: 0.4rem;
  margin: 0 0 0.5rem;
  padding: 0;
  list-style: none;

  &:empty { display: none }
  .silhouette { width: 1.3rem; height: 1.3rem }
}

@media (width < 56rem) {
  .app { padding-inline: 0.6rem }
  .masthead { flex-wrap: wrap; padding-block: 0.6rem }
  .desk { grid-template: "map" "prompt" "side" / minmax(0, 1fr); gap: 0.6rem }
  .panel { padding: 1rem }
  .panel h2 { font-size: 1.5rem }
}
