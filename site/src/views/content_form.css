textarea { max-height: 14rem }

.scenes {
  display: grid;
  grid-template-columns: repeat(3, 1fr);
  gap: 0.5rem;
}

.scenes img { display: block; width: 100%; border-radius: 5px }
.scenes [aria-pressed="true"] img { box-shadow: 0 0 0 2px var(--panel), 0 0 0 4px var(--effect) }

.drop { gap: 0.3rem; padding: 0.6rem }
