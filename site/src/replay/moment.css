header { margin-block: -0.4rem }
small { color: var(--muted-foreground) }
select { flex: 1; width: auto }
h3 { margin: 0 0 0.25rem; color: var(--muted-foreground); font-size: 0.75rem; letter-spacing: 0.04em; text-transform: uppercase }
.group { padding-top: 0.55rem; border-top: 1px solid var(--border) }

li {
  position: relative;
  display: grid;
  grid-template-columns: 4.5rem auto auto auto minmax(0, 1fr);
  align-items: center;
  gap: 0.35rem;
  padding-block: 0.12rem;
}
