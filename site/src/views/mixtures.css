.mixture { display: grid; gap: 0.35rem; padding: 0.25rem 0.25rem 0.5rem }

h3 { display: flex; flex-wrap: wrap; align-items: center; gap: 0 0.45rem; margin: 0; font-size: 1rem }
h3 span { flex: none }
h3 small { flex: 1 0 auto; color: var(--muted-foreground); font-weight: 400 }
h3 b { margin-inline-start: auto; overflow-wrap: anywhere; text-align: end }

.totals { flex: none }

/* Four columns have to fit the panel, and a long fraction wraps. */
.totals :global(table) { width: 100%; table-layout: fixed }
.totals :global(:is(th, td)) { min-width: 0; padding-inline: 0.2rem; white-space: normal; overflow-wrap: anywhere }
