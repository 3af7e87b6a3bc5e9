.rows { flex: 1 }

.track {
  display: grid;
  grid-template-columns: calc(var(--names) - var(--handle)) 1fr;
  height: var(--row);
  scroll-margin-block: 2rem;
  background: var(--panel);
}

.track:hover { background: #1b1e2c }
.track.selected { background: #282648 }

.name {
  position: sticky;
  left: var(--handle);
  z-index: 2;
  display: flex;
  align-items: center;
  justify-content: start;
  gap: 0.4rem;
  min-height: 0;
  padding: 0 0.5rem 0 0.25rem;
  border-right: 1px solid var(--line);
  border-radius: 0;
  background: inherit;
  font-size: 0.8rem;
  outline-offset: -2px;
}

.name span {
  overflow: hidden;
  text-overflow: ellipsis;
  white-space: nowrap;
}

.nested .name {
  padding-left: 1.6rem;
  color: var(--effect);
}

.flag, .intended { display: flex; margin-left: auto }
.flag { color: var(--problem) }
.intended { color: var(--muted-foreground) }

.lane {
  position: relative;
  overflow: clip;
}

.stretch {
  position: absolute;
  inset-block: 0.35rem;
  min-width: 2px;
  border-radius: 3px;
}

.bar-passage { background: var(--passage) }
.bar-visible { background: var(--visible) }

.bar-pin {
  inset-block: 0.62rem;
  background: var(--pin);
  box-shadow: 0 0 0 1.5px var(--panel);
}
