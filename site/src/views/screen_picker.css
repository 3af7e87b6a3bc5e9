.size {
  gap: 0.15rem;
  padding-inline: 0.25rem;
  color: var(--muted-foreground);
  font-size: inherit;
}

.model { display: flex; justify-content: space-between; width: 100% }

.sides {
  display: grid;
  grid-template-columns: 1fr auto 1fr auto;
  align-items: center;
  gap: 0.4rem;
  margin-top: 0.5rem;
}
