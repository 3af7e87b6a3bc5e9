.empty { margin: 0.75rem }

.warnings {
  position: sticky;
  bottom: 0;
  padding: 0.4rem 0.5rem;
  border-top: 1px solid #ff7b7b66;
  background: #2b1c26;
}

/* The forms in here are drawn by several files, which share this layout. */
.inspector :global(section) {
  display: grid;
  grid-template-columns: minmax(0, 1fr);
  gap: 0.55rem;
  margin: 0;
  padding: 0.75rem 0.9rem;
  border-bottom: 1px solid var(--line);
}

.inspector :global(header) { display: flex; align-items: center; gap: 0.25rem }
.inspector :global(h2) { margin: 0 auto 0 0; font-size: 0.875rem }

.inspector :global(.field) {
  display: grid;
  grid-template-columns: 4.25rem minmax(0, 1fr);
  grid-auto-flow: column;
  align-items: center;
  gap: 0.4rem;
  margin: 0;
  color: #c3c6d6;
  font-size: 0.8rem;
  font-weight: 400;
}

.inspector :global(.field > *) { grid-area: auto }

.inspector :global(.hint) {
  margin: 0;
  color: var(--muted-foreground);
  font-size: 0.75rem;
}
