.standing { grid-area: side; gap: 0.6rem; padding-block: 1rem }

.totals {
  display: flex;
  justify-content: space-between;
  margin: 0;

  div { display: block }
  dt { color: var(--muted-foreground); font-size: 0.8rem }
  dd { margin: 0; font: 600 1.5rem var(--font-heading) }
}

.legend {
  display: flex;
  align-items: center;
  color: var(--muted-foreground);
  font-size: 0.75rem;

  span { flex: 1; height: 0.6rem; background: var(--shade) }
  span:first-child { margin-inline-start: 0.5rem; border-radius: 1rem 0 0 1rem }
  span:last-child { margin-inline-end: 0.5rem; border-radius: 0 1rem 1rem 0 }
}

.leaning {
  display: grid;
  grid-template-columns: 1fr 7rem 1fr;
  align-items: center;
  padding-top: 0.6rem;
  border-top: 1px solid var(--rule);
  font-size: 0.8rem;
  text-align: center;

  b { display: block; font: 600 1.25rem var(--font-heading) }
  .shape { color: var(--shape); fill: currentColor }
  .neighbors { color: var(--neighbors); fill: currentColor }
}

.scales { overflow: visible; fill: var(--muted-foreground) }
.scales g { transition: rotate 0.7s cubic-bezier(0.3, 1.8, 0.5, 1) }
.habit { text-align: center }

.regions { margin-top: 1rem; --background: var(--panel) }

.swatch::before {
  content: "";
  display: inline-block;
  width: 0.8rem;
  height: 0.8rem;
  margin-inline-end: 0.5rem;
  border: 1px solid #0003;
  border-radius: 50%;
  background: var(--shade);
  vertical-align: -0.1rem;
}
