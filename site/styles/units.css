.units, .members {
  display: grid;
  gap: 0.35rem;

  header { display: flex; align-items: center; justify-content: space-between }
}

.units {
  margin-top: auto;
  padding-top: 0.75rem;
  border-top: 1px solid var(--rule);

  ul { max-height: 12rem; margin: 0; padding: 0; overflow-y: auto }
  li { display: grid; grid-template-columns: minmax(0, 1fr) auto auto; align-items: center; margin: 0; padding-block: 0.2rem }
  b { display: block; overflow-wrap: anywhere }
}

.unit-editor {
  .multi-select { max-height: 9rem; overflow-y: auto }
  textarea { height: 5rem; min-height: 0; field-sizing: fixed }
  footer { margin-top: auto }
}

.unmatched ul { max-height: 5rem; margin: 0; overflow-y: auto; overflow-wrap: anywhere }
.unmatched li { margin: 0 }

.unit-choice {
  display: flex;
  align-items: center;
  gap: 0.6rem;
  padding-bottom: 0.75rem;
  border-bottom: 1px solid var(--rule);

  select { flex: 1; min-width: 0; text-overflow: ellipsis }
  + .drill-banner { margin-top: 0 }
}
