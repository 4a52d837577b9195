.turn {
  --mark-size: 0.9rem;
  display: grid;
  flex: 1;
  grid-template-columns: auto minmax(0, 5fr) minmax(0, 6fr) auto;
  align-items: center;
  gap: 0.3rem 0.8rem;
  min-width: 0;
  padding-block: 0.3rem;
  line-height: 1.3;
}

.method { display: grid }
.method strong { font-size: 1.05em }
small { color: var(--muted-foreground) }
.actions { display: flex; align-items: center; gap: 0.2rem }
.presenter { justify-content: space-between; width: 8rem; font-weight: 600 }
.presenter span { overflow: hidden; text-overflow: ellipsis; white-space: nowrap }

@media (width < 44rem) {
  .turn { grid-template-columns: auto minmax(0, 1fr) }
  .reason, .actions { grid-column: 2 }
}
