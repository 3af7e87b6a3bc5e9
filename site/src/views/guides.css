.outline, .guide {
  position: absolute;
  pointer-events: none;
}

.outline { outline: 1px solid #7a68f5; outline-offset: 2px }

.guide {
  inset-inline: 0;
  margin-top: -1px;
  border-top: 2px dashed var(--tint);
}

.guide-start { --tint: #14795c }
.guide-end { --tint: #5a46dd }

span {
  position: absolute;
  padding: 0 0.35rem;
  border-radius: 3px;
  background: var(--tint);
  color: white;
  font-size: 0.68rem;
}

.guide-start span { left: 0.75rem }
.guide-end span { right: 0.75rem }
.low span { bottom: 2px }
