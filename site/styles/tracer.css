.underlay { width: 100%; height: 100%; object-fit: contain; opacity: 0.8 }

/* A picture has to show through what's been traced. */
.traced { fill: #f8eed2c4; stroke: var(--ink); stroke-width: calc(var(--hair) * 1.4) }
.outline { fill: #f6c64f66; stroke: #b5651d; stroke-width: calc(var(--hair) * 2) }
.corner { fill: white; stroke: #b5651d; stroke-width: 20px }
.corner.first { fill: #b5651d }

.traced-regions {
  flex: 1 1 8rem;
  height: 0;
  min-height: 8rem;
  margin: 0 -0.25rem;
  padding: 0.25rem;
  overflow-y: auto;

  li { display: grid; grid-template-columns: 1fr auto; align-items: center; gap: 0.1rem 0.25rem; margin: 0 0 0.6rem }
  input { min-width: 0; font-weight: 600 }
}

.finish { grid-area: side; gap: 0.5rem }
