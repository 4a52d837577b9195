.panel { --background: var(--card) }
.story { margin: 0; padding: 0 }

/* A cell cuts off what doesn't fit, so a trail takes just the width that it's given. The margin
   has room for the half of a mark that hangs over each end. */
.trail {
  --lane-height: 1.4rem;
  margin-inline: 0.7rem;
  background: linear-gradient(var(--border) 0 0) left 0 bottom calc(0.7rem - 1px) / 100% 2px no-repeat;
}

.trail span { position: absolute; left: calc(var(--at) * 100%); display: flex; translate: -50% }
