.intro {
  margin: 0.75rem 0.9rem;
  font-size: 0.8rem;
}

.reports {
  display: grid;
  grid-template-columns: minmax(0, 1fr);
  gap: 0.6rem;
  margin: 0;
  padding: 0 0.75rem 0.75rem;
  list-style: none;
}

.reports:empty { padding: 0 }

.report, .size-report {
  margin: 0;
  padding: 0.35rem;
  border: 1px solid var(--line);
  border-radius: var(--radius);
  background: #1b1e2c;
}

header {
  display: flex;
  align-items: center;
  justify-content: space-between;
  gap: 0.5rem;
  padding: 0.25rem 0.4rem;
}

h2, h3 { margin: 0; font-size: 0.82rem }

.problem {
  display: grid;
  grid-template-columns: 3.2rem 1fr;
  align-items: start;
  gap: 0.25rem;
  width: 100%;
  padding: 0.3rem 0.4rem;
  color: #c3c6d6;
  font-size: 0.78rem;
  line-height: 1.35;
  text-align: left;
  white-space: normal;
}

/* A cut word is named in full, and may be too long for these lines too. */
.problem span, .size-report p, h2, h3 { overflow-wrap: anywhere }

.problem:hover, .size-problem:hover { background: #ff7b7b1a }
.problem strong, .size-problem strong, .count.troubled { color: var(--problem) }

/* Its height doesn't depend on its words, so that what's below stays put as sizes are checked. */
.summary { align-content: center; justify-content: center; min-height: 11rem; margin: 0.75rem; padding-block: 0 }
.all-clear :global(svg) { color: var(--visible) }

.other-sizes, .marked { margin: 0; padding: 0; border-top: 1px solid var(--line) }
.other-sizes > header, .marked > header { min-height: 2.75rem; padding: 0.4rem 0.9rem }

/* The list of sizes hangs from this header, which mustn't scroll away as its problems come and go. */
.other-sizes:has(:global([aria-expanded="true"])) { min-height: 100% }

.count {
  margin-right: auto;
  color: var(--muted-foreground);
  font-size: 0.78rem;
}

.size-report p {
  margin: 0.2rem 0.4rem;
  color: #c3c6d6;
  font-size: 0.78rem;
  line-height: 1.35;
}

.sizes { display: flex; flex-wrap: wrap; gap: 0.25rem; padding: 0.15rem 0.4rem 0.35rem }

.size-problem {
  display: block;
  width: auto;
  padding: 0.2rem 0.4rem;
  border: 1px solid var(--line);
  border-radius: var(--radius);
  color: #c3c6d6;
  font-size: 0.75rem;
  font-variant-numeric: tabular-nums;
}

.marked ul { margin: 0; padding: 0 0.5rem 0.75rem; list-style: none }
.marked li { margin: 0 }

.marked-block {
  display: flex;
  align-items: center;
  justify-content: start;
  gap: 0.4rem;
  width: 100%;
  padding: 0.3rem 0.4rem;
  color: #c3c6d6;
  font-size: 0.78rem;
}

.marked-block:hover { background: #1b1e2c }
.marked-block span { overflow: hidden; text-overflow: ellipsis; white-space: nowrap }
.overruns { margin: 0 0.4rem 0.4rem 1.8rem; font-size: 0.75rem; line-height: 1.35 }
.overruns span { white-space: nowrap }
