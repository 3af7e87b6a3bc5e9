.effect {
  --tint: var(--effect);
  position: absolute;
  inset-block: 0.3rem;
}

.effect.troubled { --tint: var(--problem) }

button {
  position: absolute;
  min-width: 0;
  min-height: 0;
  padding: 0;
  transition: none;
  touch-action: none;
}

.bar {
  inset: 0;
  width: 100%;
  border-radius: 3px;
  background: color-mix(in srgb, var(--tint) 55%, transparent);
  cursor: grab;
}

.diamond {
  top: 50%;
  width: 0.75rem;
  height: 0.75rem;
  margin: -0.375rem;
  border-radius: 2px;
  background: color-mix(in srgb, var(--tint) 70%, white);
  box-shadow: 0 0 0 1.5px var(--panel);
  rotate: 45deg;
  cursor: ew-resize;
}

.diamond[aria-pressed="true"] {
  background: white;
  box-shadow: 0 0 0 2px #6a55f0;
}
