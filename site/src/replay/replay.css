.played { min-width: 3.4rem; font-size: 1.2rem; font-variant-numeric: tabular-nums; text-align: center }
.toolbar button { min-width: 5.5rem }

.spotlight {
  --mark-size: 0.95rem;
  --card: var(--ink);
  --foreground: var(--on-tone);
  position: absolute;
  top: -0.55rem;
  left: 50%;
  z-index: 1;
  display: flex;
  translate: -50%;
  border-radius: 50%;
  box-shadow: 0 0 0 3px #ffd54a, 0 0 16px 5px #ffc800aa;
  pointer-events: none;
}

@media (prefers-reduced-motion: no-preference) {
  .spotlight { animation: arrive 0.3s ease-out }
}

@keyframes arrive { from { scale: 0 } }

@container (width < 36rem) {
  .spotlight { --mark-size: 0.55rem; top: auto; bottom: 0.2rem; left: 78% }
}
