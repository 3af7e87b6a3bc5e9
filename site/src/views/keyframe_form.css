.keyframes {
  display: flex;
  flex-wrap: wrap;
  gap: 0.3rem;
}

.keyframes [aria-pressed="true"] {
  background: var(--effect);
  color: var(--stage);
}
