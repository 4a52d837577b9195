ul { display: grid; gap: 0.45rem }
ul:not(:has(li)) { display: none }
li { display: flex; align-items: center; gap: 0.5rem }
li div { display: grid; flex: 1; overflow-wrap: anywhere }
small { color: var(--muted-foreground) }
