.panel { border-color: var(--primary-text) }
input { flex: 1 1 14rem }
.prepared { height: auto; border-radius: 1rem; font-weight: 400; text-align: start; white-space: normal }
