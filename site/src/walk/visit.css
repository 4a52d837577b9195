.seen-before {
  --mark-size: 0.6rem;
  display: flex;
  flex-wrap: wrap;
  gap: 0.3rem 1rem;
  margin: 0;
  padding: 0;
  color: var(--muted-foreground);
}

.seen-before:not(:has(li)) { display: none }
.seen-before li { display: flex; align-items: center; gap: 0.35rem; margin: 0 }
.choices { display: grid; grid-template-columns: repeat(2, minmax(0, 1fr)); gap: 0.55rem }

.choice {
  --mark-size: 0.9rem;
  display: flex;
  align-items: center;
  justify-content: start;
  gap: 0.6rem;
  min-height: 4.2rem;
  padding: 0.5rem 0.7rem;
  border: 1.5px solid var(--tone);
  border-radius: 0.7rem;
  background: color-mix(in srgb, var(--tone) 9%, var(--card));
  line-height: 1.25;
  text-align: start;
  overflow-wrap: anywhere;
}

.choice:hover { background: color-mix(in srgb, var(--tone) 20%, var(--card)) }
.choice span { display: grid; gap: 0.1rem }
.choice small { color: var(--muted-foreground) }
.choice.surprise { --tone: var(--primary-text); border-style: dashed }
.choice :global(svg) { flex: none; width: 1.6rem; height: 1.6rem; color: var(--tone) }
