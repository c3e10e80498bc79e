.timeline {
  display: grid;
  grid-template: auto 1fr / auto 1fr;
  /* It makes way for a tall plate. The header, the hint and the transport take about 10rem. */
  height: clamp(9rem, min(29vh, 100dvh - 10rem - var(--plate-height)), 19rem);
  overflow: auto;
  border-top: 1px solid var(--border);
  user-select: none;
}

.timeline > p { grid-area: 1 / 1 / 3 / 3; place-self: center }

.corner, .ruler, .names { position: sticky; background: var(--background) }
.corner { top: 0; left: 0; z-index: 3 }
.ruler { top: 0; z-index: 2 }
.names { left: 0; z-index: 1 }

svg { display: block; max-width: none; min-width: 100%; cursor: col-resize }
svg :global(*) { pointer-events: none }

/* A finger scrubs on the ruler, and scrolls on the lanes. */
.ruler svg { touch-action: none }
.ruler rect { fill: var(--primary) }
.ruler text { fill: var(--muted-foreground); font-size: 11px; text-anchor: middle; dominant-baseline: central }
.ruler .now { fill: var(--primary-foreground); font-weight: 700 }

.names button {
  display: flex;
  align-items: center;
  justify-content: start;
  gap: 0.5rem;
  width: 5.75rem;
  min-height: 0;
  padding: 0 0 0 1rem;
  border-radius: 0;
}

.names .wash { min-width: 0; width: 0.9rem; margin-inline-start: -0.25rem; cursor: inherit }
.names button:hover { background: var(--muted) }
.names button[aria-pressed="true"] { background: var(--selected); font-weight: 700 }

@media (width < 40rem) {
  .timeline { height: 11.5rem }
}
