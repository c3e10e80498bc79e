.waits {
  display: grid;
  grid-template-columns: auto 1fr;
  gap: 0.15rem 0.65rem;
  padding: 0.75rem;
  border: 1px solid var(--border);
  border-radius: var(--radius);
  cursor: pointer;
}

.waits input { grid-area: 1 / 1 }
.waits strong { grid-area: 1 / 2 }
.waits small { grid-area: 2 / 2; padding: 0 }
.waits.suggested { border-color: var(--primary); background: var(--selected) }

.all-clear { display: flex; gap: 0.65rem; padding: 0.75rem; color: var(--success) }
.all-clear :global(svg) { flex: none; margin-top: 0.15rem }

.warnings { display: grid; gap: 0.25rem; margin: 0; padding: 0; list-style: none }
.warnings:empty { outline: none }
.warnings li { display: grid; grid-template-columns: minmax(0, 1fr) auto; align-items: center; margin: 0 }

.put-aside { margin: 0 }
.put-aside summary { padding-inline: 0.75rem }

.warning-row {
  --tone: var(--near-miss);
  display: grid;
  grid-template-columns: auto 1fr;
  gap: 0.1rem 0.65rem;
  align-items: center;
  width: 100%;
  padding: 0.55rem 0.75rem;
  border-radius: var(--radius);
  text-align: start;
}

.warning-row.soiled { --tone: var(--soiled) }
.warning-row:hover { background: var(--muted) }
.warning-row[aria-current="true"] { background: color-mix(in srgb, var(--tone) 14%, transparent) }
.warning-row :global(svg) { color: var(--tone) }
.warning-row small { grid-column: 2; color: var(--muted-foreground) }
