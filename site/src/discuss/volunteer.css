fieldset { display: grid; gap: 0.2rem; min-width: 0 }
.method { display: flex; align-items: center; gap: 0.6rem; min-height: 2.75rem; line-height: 1.25 }
.method span:last-child { display: grid; overflow-wrap: anywhere }
.method small { color: var(--muted-foreground) }
.alert { overflow-wrap: anywhere }
