header {
  grid-column: 1 / -1;
  display: flex;
  align-items: center;
  gap: 0.4rem;
  padding: 0.45rem 0.75rem;
  border-bottom: 1px solid var(--line);
  white-space: nowrap;
}

h1 {
  display: flex;
  align-items: center;
  gap: 0.5rem;
  margin: 0 auto 0 0;
  font-size: 1rem;
}

h1 :global(svg) { color: var(--effect) }

@media (width < 42rem) {
  header { gap: 0.15rem; padding-inline: 0.4rem }

  h1 span {
    position: absolute;
    clip-path: inset(50%);
  }
}
