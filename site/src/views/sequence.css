.switching {
  display: grid;
  grid-template-columns: auto 1fr;
  gap: 0.15rem 0.75rem;
  align-items: baseline;
  margin: 0;
  padding-inline: 0.25rem;
}

.switching dt { margin: 0; color: var(--muted-foreground); font-weight: 400 }
.switching dd { margin: 0 }
.switching dd, .squares { word-spacing: 0.25em }
.lit { color: var(--energized); font-weight: 600 }

.sequence { flex: 1; min-height: 8rem; max-height: 60vh }
.sequence :global(tr) { position: relative }
.sequence :global(tr:has([aria-current="true"])) { --row-background: var(--selected) }

.sequence :global(:is(td, th)) { height: auto; padding: 0.25rem 0.5rem }

/* The whole row takes the step's click. */
.plain::after { content: ""; position: absolute; inset: 0 }

.export { flex: none }
