.timeline {
  --names: min(14rem, 38vw);
  --handle: 1.5rem;
  --row: 1.5rem;
  container-type: inline-size;
  display: grid;
  grid-template: auto minmax(0, 1fr) / minmax(0, 1fr);
  height: 100%;
  background: var(--panel);
}

header {
  display: flex;
  align-items: center;
  gap: 0.75rem;
  padding: 0 0.75rem;
  border-bottom: 1px solid var(--line);
}

.play { min-width: 4.75rem }
.devices { margin: 0 auto 0 0; border: 0; box-shadow: none }

.legend, .zoom {
  display: flex;
  align-items: center;
  gap: 0.75rem;
  color: var(--muted-foreground);
  font-size: 0.72rem;
  white-space: nowrap;
}

.legend span::before {
  content: "";
  display: inline-block;
  width: 0.8rem;
  height: 0.45rem;
  margin-right: 0.35rem;
  border-radius: 2px;
  background: var(--key);
}

.key-passage { --key: var(--passage) }
.key-visible { --key: var(--visible) }
.key-pin { --key: var(--pin) }

.zoom { gap: 0.3rem }
.zoom input { width: 4.5rem }

.scroller {
  margin: 0;
  padding: 0;
  overflow: auto;
  scroll-padding-left: var(--names);
}

.sheet {
  position: relative;
  width: calc(var(--names) + (100% - var(--names)) * var(--zoom));
  min-height: 100%;
  isolation: isolate;
  user-select: none;
}

/* These fit extra/sortable's rows and handles to the ruler. */
.blocks { gap: 0; margin: 0; padding: 0 }

.blocks > :global(li) {
  align-items: stretch;
  gap: 0;
  margin: 0;
  padding: 0;
  border: 0;
  border-bottom: 1px solid var(--line);
  border-radius: 0;
}

.blocks > :global(li > button) {
  position: sticky;
  left: 0;
  z-index: 2;
  flex: none;
  width: var(--handle);
  min-width: 0;
  height: auto;
  opacity: 1;
  min-height: 0;
  margin: 0;
  padding: 0;
  border-radius: 0;
  background: var(--panel);
}

.blocks > :global(li > button)::after {
  content: "";
  position: absolute;
  inset: 0.4rem auto auto 0.55rem;
  width: 8px;
  height: 12px;
  background: radial-gradient(circle, var(--muted-foreground) 1px, transparent 1.3px) 0 0 / 4px 4px;
}

.ruler-row {
  position: sticky;
  top: 0;
  z-index: 3;
  display: grid;
  grid-template-columns: var(--names) 1fr;
  border-bottom: 1px solid var(--line);
  background: var(--stage);
  color: var(--muted-foreground);
  font-size: 0.72rem;
  font-variant-numeric: tabular-nums;
  line-height: 1.75rem;
}

.readout {
  position: sticky;
  left: 0;
  z-index: 1;
  padding-left: 0.75rem;
  background: inherit;
}

.readout strong { color: var(--foreground) }

.ruler {
  position: relative;
  overflow: clip;
  outline-offset: -2px;
  cursor: ew-resize;
  touch-action: none;
}

.tick {
  position: absolute;
  padding-left: 0.45rem;
  border-left: 1px solid var(--passage);
}

.marker {
  position: absolute;
  bottom: 0;
  scroll-margin-inline: 3rem;
  width: 13px;
  height: 14px;
  background: white;
  clip-path: polygon(0 0, 100% 0, 100% 55%, 50% 100%, 0 55%);
  translate: -50%;
}

.nothing { max-width: none; padding: 3rem 1rem; text-align: center }

.overlay {
  position: absolute;
  inset: 0 0 0 var(--names);
  overflow: clip;
  pointer-events: none;
}

.playhead {
  position: absolute;
  inset-block: 0;
  width: 1px;
  background: white;
  translate: -50%;
}

.beyond {
  position: absolute;
  inset-block: 0;
  right: 0;
  border-left: 1px dashed var(--problem);
  background: repeating-linear-gradient(135deg, #ff7b7b1a 0 4px, transparent 4px 9px);
}

.beyond span {
  position: sticky;
  top: 2.5rem;
  display: block;
  margin-left: 0.3rem;
  color: var(--problem);
  font-size: 0.72rem;
  writing-mode: vertical-rl;
}

@container (width < 50rem) {
  .legend { display: none }
}

@container (width < 34rem) {
  header { gap: 0.4rem; padding: 0 0.4rem }
  .zoom, .tick:nth-of-type(even) { display: none }
}
