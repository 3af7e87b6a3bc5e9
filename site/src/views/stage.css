.stage {
  container-type: size;
  height: 100%;
  overflow: auto;
  background: radial-gradient(ellipse at 50% 35%, #20203a, var(--stage) 75%);
}

/* The screens share one height, which is the most at which they all fit. */
.previews {
  --glass-height: min(100cqh - 6.25rem, (100cqw - 6rem) / var(--all-aspects));
  display: flex;
  align-items: center;
  justify-content: safe center;
  gap: 0.25rem 1.5rem;
  min-height: 100%;
}

figure {
  display: flex;
  flex-direction: column;
  gap: 0.6rem;
  width: calc(var(--glass-height) * var(--aspect));
  min-width: 5rem;
  margin: 0;
}

figcaption, footer {
  display: flex;
  align-items: center;
  justify-content: space-between;
  height: 1.5rem;
  margin: 0;
  font-size: 0.75rem;
  white-space: nowrap;
}

strong { color: var(--foreground) }

.position {
  color: var(--muted-foreground);
  font-variant-numeric: tabular-nums;
}

/* Small previews need two lines for their captions. */
@container (width >= 30rem) and ((width < 58rem) or (height < 24rem)) {
  .previews { --glass-height: min(100cqh - 8rem, (100cqw - 7rem) / var(--all-aspects)) }

  figcaption, footer {
    flex-direction: column;
    height: 2.6rem;
  }
}

/* On a phone, the desktop goes below the other two. */
@container (width < 30rem) {
  .previews {
    --glass-height: min(50cqh - 5rem, 53cqw);
    flex-wrap: wrap;
  }

  figure { min-width: 42cqw }
}
