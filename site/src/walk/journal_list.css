.journal { max-height: 13.5rem; overflow-y: auto }
