.tally { display: grid; gap: 0.35rem }

li {
  display: grid;
  grid-template-columns: auto minmax(0, 1fr) 5.5rem 1.3rem;
  align-items: center;
  gap: 0.5rem;
}

b { font-variant-numeric: tabular-nums; text-align: end }

.bar {
  width: calc(var(--share) * 100%);
  height: 0.6rem;
  border-radius: 2px;
  background: var(--tone);
  transition: width 0.3s;
}

li.tone-unobserved {
  margin-top: 0.25rem;
  padding-top: 0.55rem;
  border-top: 1px solid var(--border);
  color: var(--muted-foreground);
}

li.tone-unobserved .bar { opacity: 0.35 }
