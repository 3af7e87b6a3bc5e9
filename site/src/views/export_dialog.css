.export { width: min(58rem, 100vw - 1rem); max-width: none }

header { display: flex; align-items: center; gap: 0.75rem }

.output {
  --code-max-height: calc(58dvh - 5.5rem);
  height: 58dvh;
  overflow: auto;
}

.output > p { max-width: none; margin: 0 0 0.75rem }
