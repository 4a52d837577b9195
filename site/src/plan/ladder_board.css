.levels { display: grid; grid-template-columns: repeat(4, minmax(0, 1fr)); gap: 0.7rem }

@media (width < 62rem) {
  .levels { grid-template-columns: repeat(2, minmax(0, 1fr)) }
}

@media (width < 36rem) {
  .levels { grid-template-columns: minmax(0, 1fr) }
}

.level {
  display: grid;
  grid-template: auto 1fr auto / minmax(0, 1fr);
  gap: 0.5rem;
  padding: 0.6rem;
  border-radius: 0.7rem;
  background: var(--floor);
}

h3 { display: grid; margin: 0 0.2rem; font-size: 1rem }
small { color: var(--muted-foreground); font-weight: 400 }

.method {
  display: grid;
  flex: 1;
  grid-template-columns: auto minmax(0, 1fr) auto;
  align-items: center;
  gap: 0.1rem 0.45rem;
  min-width: 0;
  padding-block: 0.2rem 0.35rem;
  line-height: 1.25;
}

.details { display: grid; grid-column: 2 / -1; justify-items: start; gap: 0.15rem; overflow-wrap: anywhere }
