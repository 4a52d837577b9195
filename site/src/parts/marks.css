.mark {
  display: inline-grid;
  place-items: center;
  flex: none;
  width: 1.8em;
  height: 1.8em;
  border-radius: 50%;
  background: var(--tone);
  color: var(--on-tone);
  font-size: var(--mark-size, 0.75rem);
  font-weight: 700;
  line-height: 1;
  vertical-align: middle;
}

.mark::before { content: attr(data-sign) }
.mark.tone-stuck { border-radius: 25% }
.mark.tone-unobserved { background: none; border: 1.5px dashed var(--tone) }
.mark.event { border: 1px solid var(--input); background: var(--card); color: var(--foreground) }
.mark.event::before { content: none }
.mark.event :global(svg) { width: 1.1em; height: 1.1em }
