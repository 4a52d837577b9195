.turn {
  --mark-size: 0.9rem;
  display: grid;
  flex: 1;
  grid-template-columns: auto minmax(0, 5fr) minmax(0, 6fr) auto;
  align-items: center;
  gap: 0.3rem 0.8rem;
  min-width: 0;
  padding-block: 0.3rem;
  line-height: 1.3;
  overflow-wrap: anywhere;
}

.method { display: grid }
.method strong { font-size: 1.05em }
small { color: var(--muted-foreground) }
.actions { display: flex; align-items: center; gap: 0.2rem }

.presenter {
  flex: 0 1 auto;
  justify-content: space-between;
  width: 9rem;
  min-width: 0;
  height: auto;
  padding-block: 0.3rem;
  font-weight: 600;
  text-align: start;
  white-space: normal;
}

.actions :global([role^="menuitem"]) { flex-wrap: wrap; height: auto; row-gap: 0; white-space: normal }

@media (width < 44rem) {
  .turn { grid-template-columns: auto minmax(0, 1fr) }
  .reason, .actions { grid-column: 2 }
  .presenter { width: auto; min-width: min(9rem, 70%) }
}

@media (width < 24rem) {
  .actions { grid-column: 1 / -1 }
}
