.panel { --background: var(--card) }
.story { margin: 0; padding: 0 }

.trail {
  position: relative;
  min-width: 10rem;
  height: 1.4rem;
  margin-inline: 0.7rem;
  background: linear-gradient(var(--border) 0 0) center / 100% 2px no-repeat;
}

.trail span { position: absolute; display: flex; translate: -50% }
