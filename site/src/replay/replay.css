.played { min-width: 3.4rem; font-size: 1.2rem; font-variant-numeric: tabular-nums; text-align: center }
.toolbar button { min-width: 5.5rem }

/* A pupil's badge shares their desk's cell of the grid, and sits in its corner. */
.spotlight {
  --mark-size: 0.75rem;
  --card: var(--ink);
  --foreground: var(--on-tone);
  position: absolute;
  grid-area: 1 / 1 / 2 / 2;
  right: 0.6rem;
  bottom: 0.6rem;
  z-index: 1;
  display: flex;
  border-radius: 50%;
  box-shadow: 0 0 0 2px #ffd54a, 0 0 6px 3px #ffc800aa;
  pointer-events: none;
}

.spotlight.on-board { --mark-size: 0.9rem; right: 0.5rem; bottom: calc(50% - 0.81rem) }
.pile :global(.desk:has(+ .spotlight) small) { padding-inline-end: 1.6rem }

@media (prefers-reduced-motion: no-preference) {
  .spotlight { animation: arrive 0.3s ease-out }
}

@keyframes arrive { from { scale: 0 } }

@container (width < 36rem) {
  .spotlight { --mark-size: 0.5rem; right: 0.25rem; bottom: 0.5rem }
  .pile :global(.desk:has(+ .spotlight) .mark) { justify-self: start }
}
