header input { flex: 1; min-width: 0; font-weight: 600 }

.ranges {
  display: flex;
  gap: 0.3rem;
  margin: 0;
  font-size: 0.7rem;
}

.ranges div {
  display: block;
  flex: auto;
  padding: 0.3rem 0.4rem;
  border-radius: 5px;
  background: #a395ff1f;
}

.ranges .troubled { background: #ff7b7b2e }

dt, dd { margin: 0; font-size: inherit }
dd { font-variant-numeric: tabular-nums }
