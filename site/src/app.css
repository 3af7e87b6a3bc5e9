.app {
  display: grid;
  grid-template: auto minmax(0, 1fr) / minmax(0, 1fr) 20rem;
  height: 100dvh;
  background: var(--panel);
}

/* In a narrow window, the sidebar goes below the timeline. */
@media (width < 56rem) {
  .app {
    grid-template: auto max(42rem, 80dvh) auto / minmax(0, 1fr);
    height: auto;
  }
}

@media (width < 30rem) {
  .app { grid-template-rows: auto 54rem auto }
}
