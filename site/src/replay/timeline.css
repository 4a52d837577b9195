/* The margin has room for the half of a label that hangs over each end. */
.timeline { margin-inline: 0.4rem }

.river {
  position: relative;
  height: 6.5rem;
  overflow: hidden;
  border-radius: 0.4rem;
  background: repeating-linear-gradient(135deg, var(--floor) 0 2px, var(--paper) 2px 7px);
}

.river:has(:focus-visible) { outline: 2px solid var(--ring); outline-offset: 2px }
svg { display: block; width: 100%; height: 100% }
path { fill: color-mix(in srgb, var(--wash, var(--tone)) 55%, var(--tone)); shape-rendering: crispEdges }
path.tone-unobserved { fill: none }

.future {
  position: absolute;
  inset: 0 0 0 calc(var(--played) * 100% - 1px);
  border-left: 2px solid var(--foreground);
  background: color-mix(in srgb, var(--card) 35%, transparent);
}

/* The slider is invisible, and its thumb has no width, so that it lines up with the river. */
input { position: absolute; inset: 0; width: 100%; height: 100%; margin: 0; opacity: 0; appearance: none; cursor: ew-resize }
input::-webkit-slider-thumb { width: 1px; height: 6.5rem; border: 0; appearance: none }
input::-moz-range-thumb { width: 1px; height: 6.5rem; border: 0 }

.axis { position: relative; height: 1.4rem; color: var(--muted-foreground) }
.axis small { position: absolute; left: calc(var(--at) * 100%); translate: -50%; font-size: 0.75rem; white-space: nowrap }
.axis small::before { content: ""; display: block; width: 1px; height: 0.3rem; margin-inline: auto; background: currentColor }

.flags { position: relative; z-index: 1; --lane-height: 1.9rem; --mark-size: 0.9rem }
.flags button { position: absolute; left: calc(var(--at) * 100%); display: flex; min-height: 0; padding: 0; translate: -50%; border-radius: 50% }
.flags button[aria-pressed="true"] { --card: var(--ink); --foreground: var(--on-tone); box-shadow: 0 0 0 3px #ffd54a }

/* Each flag's pole runs down through the river. */
.flags button::after {
  content: "";
  position: absolute;
  top: 100%;
  left: calc(50% - 0.5px);
  height: calc(6.8rem + var(--lane) * var(--lane-height));
  border-left: 1px dashed var(--ink);
  pointer-events: none;
}
