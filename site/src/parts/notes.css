.signed { display: flex; flex-wrap: wrap; align-items: baseline; gap: 0 0.4rem }
.signed:has(.badge) { margin-top: 0.15rem }
.note { min-width: 0 }
.observer { max-width: 100%; white-space: normal; overflow-wrap: anywhere }
