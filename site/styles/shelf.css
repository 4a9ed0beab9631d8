.shelf { display: grid; gap: 1rem }
.shelf > h2 { margin-top: 1rem; font-size: 1.5rem }

.ways, .map-cards {
  display: grid;
  grid-template-columns: repeat(auto-fill, minmax(min(100%, max(19rem, 26%)), 1fr));
  gap: 1rem;
  margin: 0;
  padding: 0;
}

.way {
  align-items: start;
  justify-content: start;
  gap: 0.4rem;
  text-align: start;
  white-space: normal;

  svg { width: 1.75rem; height: 1.75rem; color: var(--primary-text) }
  b { font: 600 1.25rem var(--font-heading) }
}

.way:hover, .map-card:hover, .map-card[aria-current] { border-color: var(--primary) }

.map-card {
  margin: 0;
  padding: 0.6rem;

  > button { display: block; width: 100%; padding: 0 }
  header { display: flex; align-items: center; justify-content: space-between; padding: 0 0.4rem 0.3rem }
  h3 { font-size: 1.2rem; overflow-wrap: anywhere }
}

.thumbnail {
  display: block;
  width: 100%;
  height: auto;
  border-radius: var(--radius);
  background: var(--sea);

  path { fill: var(--shade); stroke: var(--ink); stroke-width: 0.7px; vector-effect: non-scaling-stroke }
}

.paste {
  width: min(38rem, 100vw - 1.5rem);

  form { gap: 0.75rem; margin-top: 0.75rem }
  .drop-zone { padding: 0; border: 0; text-align: start }
  .dropping textarea { outline: 2px dashed var(--primary) }
  textarea { height: 6rem; font-family: ui-monospace, monospace; font-size: 0.8rem; field-sizing: fixed }
}

.preview { display: grid; grid-template-columns: 2fr 3fr; align-items: center; gap: 1rem }
