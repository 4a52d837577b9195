.calls { display: flex; flex-wrap: wrap; gap: 0.5rem; min-width: 0 }

/* A long name mustn't push its button off a phone's screen. */
.primary { flex: 0 1 auto; height: auto; min-width: 0; white-space: normal; overflow-wrap: anywhere }
