.classroom {
  container-type: inline-size;
  padding: clamp(0.4rem, 1.6vw, 1.25rem);
  border: 1px solid var(--border);
  border-radius: 1.1rem;
  background: var(--floor);
}

.blackboard {
  position: relative;
  max-width: 40rem;
  margin: 0 auto 0.9rem;
  padding: 0.8rem var(--board-margin, 1.5rem);
  border: 5px solid #b58a56;
  border-bottom-width: 9px;
  border-radius: 6px;
  background: radial-gradient(ellipse at 30% 20%, #35604e, #23443a);
  box-shadow: 0 3px 8px #0003;
  color: #f6f3e6;
  font: italic clamp(0.95rem, 2.4cqi, 1.25rem) / 1.35 var(--font-heading);
  text-align: center;
  text-wrap: balance;
  overflow-wrap: anywhere;
}

.floor {
  display: grid;
  grid-template-columns: repeat(var(--columns), minmax(0, 1fr));
  grid-auto-rows: 1fr;
}

/* Desks stand in pairs. The aisles are padding, so that every cell is the same size. */
.place { position: relative; display: grid; min-height: var(--row-height, 6.5rem); padding: 0.55rem 1.4cqi 0.55rem 2px }
.place.left-of-pair { padding-inline: 1.4cqi 2px }

.place :global(.desk) {
  position: relative;
  display: grid;
  grid-template: auto 1fr / minmax(0, 1fr) auto;
  align-items: center;
  gap: 0.15rem;
  min-width: 0;
  padding: 0.5rem 0.55rem;
  border: 1.5px solid var(--tone);
  border-bottom-width: 5px;
  border-radius: 0.6rem;
  background: color-mix(in srgb, var(--wash, var(--tone)) 17%, var(--card));
  text-align: start;
  transition: background-color 0.35s, border-color 0.35s, opacity 0.25s, box-shadow 0.2s;
}

.place :global(.desk strong) {
  max-height: 2.8em;
  overflow: hidden;
  font-size: 1.1em;
  line-height: 1.4;
  overflow-wrap: normal;
  text-overflow: ellipsis;
}

.place :global(.desk small) {
  grid-column: 1 / -1;
  align-self: end;
  max-height: 2.4em;
  overflow: hidden;
  color: var(--foreground);
  font-size: 0.75rem;
  line-height: 1.2;
}

.place :global(.desk:where(:enabled:hover)) { box-shadow: 0 3px 10px #0003 }
.place :global(.desk.tone-unobserved) { border: 1.5px dashed var(--tone); background: none }
.place :global(.desk.tone-unobserved small) { color: var(--muted-foreground) }
.place :global(.desk.absent) { border-color: transparent; background: #8881; opacity: 0.6 }
.place :global(.desk.absent strong) { text-decoration: line-through }
.place :global(.desk[aria-pressed="true"]) { box-shadow: 0 0 0 2px var(--floor), 0 0 0 5px var(--foreground); z-index: 1 }

@container (width < 36rem) {
  .place { min-height: 4.2rem; padding-block: 0.3rem }

  .place :global(.desk) {
    grid-template: auto 1fr / minmax(0, 1fr);
    justify-items: center;
    padding: 0.3rem 1px;
    font-size: 0.72rem;
    text-align: center;
  }

  .place :global(.desk strong) { max-width: 100% }
  .place :global(.desk small) { display: none }
}
