header {
  display: grid;
  grid-template-columns: minmax(0, 1fr) auto minmax(0, 1fr);
  align-items: center;
  gap: 0.2rem 1rem;
  padding: 0.45rem max(clamp(0.6rem, 2vw, 1.25rem), 50% - 40.75rem);
  border-bottom: 1px solid var(--border);
  background: var(--card);
}

.masthead, .controls { display: flex; align-items: center; gap: 0.6rem }
.masthead > div { min-width: 0 }
.controls { justify-content: end; gap: 0.15rem }
h1 { margin: 0; font-size: 1.15rem; line-height: 1.15 }

.logo {
  display: grid;
  place-items: center;
  flex: none;
  width: 2.5rem;
  height: 2.5rem;
  border-radius: 0.7rem;
  background: #2c6650;
  color: #f6f3e6;
  font-size: 1.2rem;
}

.clock { font-size: 1rem; font-variant-numeric: tabular-nums }
.clock.running { border-color: var(--primary-text); color: var(--primary-text) }

header :global([role="tablist"]) { gap: 0.2rem; padding: 0.2rem; border: 0; border-radius: 2rem; background: var(--floor); box-shadow: none }
header :global([role="tab"]) { flex: 1; justify-content: center; margin: 0; padding: 0.45rem 1.1rem; border: 0; border-radius: 2rem; box-shadow: none }
header :global([role="tab"][aria-selected="true"]) { background: var(--primary); color: var(--primary-foreground) }

@media (width < 56rem) {
  header { grid-template-columns: minmax(0, 1fr) auto; gap: 0.4rem 0 }
  header :global([role="tablist"]) { grid-area: 2 / 1 / 3 / -1 }
  header :global([role="tab"]) { padding-inline: 0.2rem }
}

@media (width < 30rem) {
  .logo { display: none }
}
