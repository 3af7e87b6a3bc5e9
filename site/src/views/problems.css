.intro {
  margin: 0.75rem 0.9rem;
  font-size: 0.8rem;
}

.reports {
  display: grid;
  grid-template-columns: minmax(0, 1fr);
  gap: 0.6rem;
  margin: 0;
  padding: 0 0.75rem 0.75rem;
  list-style: none;
}

.report {
  margin: 0;
  padding: 0.35rem;
  border: 1px solid var(--line);
  border-radius: var(--radius);
  background: #1b1e2c;
}

header {
  display: flex;
  align-items: center;
  justify-content: space-between;
  gap: 0.5rem;
  padding: 0.25rem 0.4rem;
}

h2 { margin: 0; font-size: 0.82rem }

.problem {
  display: grid;
  grid-template-columns: 3.2rem 1fr;
  align-items: start;
  gap: 0.25rem;
  width: 100%;
  padding: 0.3rem 0.4rem;
  color: #c3c6d6;
  font-size: 0.78rem;
  line-height: 1.35;
  text-align: left;
  white-space: normal;
}

.problem:hover { background: #ff7b7b1a }
.problem strong { color: var(--problem) }

.all-clear { margin: 0.75rem }
.all-clear :global(svg) { color: var(--visible) }
