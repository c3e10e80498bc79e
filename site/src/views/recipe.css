.bar { display: flex; gap: 2px; height: 5px; overflow: hidden; border-radius: 3px }
.bar span { min-width: 2px }

.recipe { display: grid; gap: 0.1rem; margin: 0; padding: 0; list-style: none }
.recipe li { display: flex; align-items: center; gap: 0.45rem; margin: 0; overflow-wrap: anywhere }
.reagent { flex: 1 0 4.5rem; color: var(--muted-foreground) }
.recipe small { min-width: 3.25rem; color: var(--muted-foreground); text-align: end }
