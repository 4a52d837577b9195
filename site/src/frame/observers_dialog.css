p, ul { margin: 0; overflow-wrap: anywhere }
.team:not(:has(li)) { display: none }
.chooser { padding: 0.7rem; border: 1px dashed var(--input); border-radius: var(--radius) }
.fields { display: grid; grid-template-columns: minmax(0, 1fr) 9rem; align-items: end; gap: 0.7rem }
.preview { padding-inline-start: 1.2rem }
