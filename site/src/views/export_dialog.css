.export { width: min(58rem, 100vw - 1rem); max-width: none }

header { display: flex; align-items: center; gap: 0.75rem }

.output {
  --output-height: clamp(9rem, 100dvh - var(--notice-room) - 12.5rem, 58dvh);
  --code-max-height: calc(var(--output-height) - 5.5rem);
  height: var(--output-height);
  overflow: auto;
}

.output > p { max-width: none; margin: 0 0 0.75rem }
