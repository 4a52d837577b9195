li {
  display: grid;
  grid-template-columns: minmax(2.4rem, auto) auto minmax(0, 1fr) auto;
  align-items: center;
  gap: 0.5rem;
  padding-block: 0.25rem;
}

li + li { border-top: 1px solid var(--border) }
time, li :global(button) { color: var(--muted-foreground); font-variant-numeric: tabular-nums }
