.track { position: relative; isolation: isolate; height: calc((var(--top-lane) + 1) * var(--lane-height)) }
.ruler { height: var(--lane-height) }

/* The lower lanes are in front, so that a flag's pole passes behind the flags below it. */
.lane {
  position: absolute;
  inset: calc((var(--top-lane) - var(--lane)) * var(--lane-height)) 0 auto;
  z-index: calc(var(--top-lane) - var(--lane));
}
