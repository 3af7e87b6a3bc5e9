aside {
  display: grid;
  grid-template: auto minmax(0, 1fr) / minmax(0, 1fr);
  border-left: 1px solid var(--line);
}

.switch { margin: 0; padding-inline: 0.9rem }

.body {
  position: relative;
  margin: 0;
  padding: 0;
  overflow: auto;
}

.others:not(.muted) { color: var(--problem) }
