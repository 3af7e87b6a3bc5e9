.bar {
  --tint: var(--effect);
  position: absolute;
  inset-block: 0.3rem;
  border-radius: 3px;
  background: color-mix(in srgb, var(--tint) 55%, transparent);
}

.bar.troubled { --tint: var(--problem) }

.diamond {
  position: absolute;
  top: 50%;
  width: 0.75rem;
  height: 0.75rem;
  border-radius: 2px;
  background: color-mix(in srgb, var(--tint) 50%, white);
  box-shadow: 0 0 0 1.5px var(--panel);
  transform: translate(-50%, -50%) rotate(45deg);
}
