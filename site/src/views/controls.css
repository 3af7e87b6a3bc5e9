input { width: 100%; min-width: 0 }
select { width: 4.25rem }

.percent {
  width: 2.5rem;
  font-variant-numeric: tabular-nums;
  text-align: right;
}
