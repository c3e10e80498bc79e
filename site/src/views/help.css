.help { width: 54rem; max-width: calc(100vw - 2rem) }

header { display: flex; align-items: center; justify-content: space-between }
h2 { margin: 0 }
h3 { margin: 0 0 0.2rem; font-size: 1rem }
p { margin: 0 0 1rem; color: var(--muted-foreground) }

.halves { display: flex; flex-wrap: wrap; gap: 0 2.5rem }
.halves > div { flex: 2 1 20rem }
.halves > :global(dl) { flex: 1 1 15rem; margin: 0 }
.halves > :global(dl > div) { padding-block: 0.15rem; border: 0 }
