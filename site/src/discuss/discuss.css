.calls { display: flex; flex-wrap: wrap; gap: 0.5rem; min-width: 0 }
