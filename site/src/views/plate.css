.plate {
  display: block;
  width: 100%;
  height: 100%;
  min-height: 0;
  touch-action: none;
  user-select: none;
}

.plate :global(*) { pointer-events: none }
.grabbable { cursor: grab }

text { text-anchor: middle; dominant-baseline: central }

.board { fill: #0a1a21; stroke: #1b3640 }
.axis { fill: #7d9ca6; font-weight: 600 }

.electrode {
  fill: #142b34;
  stroke: #1c3a45;
  transition: fill 120ms, stroke 120ms;
}

.electrode.on { fill: #5b4a1e; stroke: var(--energized) }

.residue { opacity: 0.3 }

.halo { fill: none; stroke: white; stroke-width: 2 }

/* A name can be wider than its droplet, so it's outlined in the droplet's color. */
.droplet text { fill: #08141a; font-weight: 700; stroke-width: 0.3em; stroke-linejoin: round; paint-order: stroke }

.alarm {
  --tone: var(--near-miss);
  fill: none;
  stroke: var(--tone);
  stroke-width: 2.5;
  filter: drop-shadow(0 0 4px var(--tone));
}

.alarm.soiled { --tone: var(--soiled) }
