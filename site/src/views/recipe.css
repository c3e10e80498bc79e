.bar { display: flex; gap: 2px; height: 5px; overflow: hidden; border-radius: 3px }
.bar span { min-width: 2px }

.recipe { display: grid; gap: 0.1rem; margin: 0; padding: 0; list-style: none }

/* A figure takes a line of its own before it's squeezed, so it only breaks if it's wider than that. */
.recipe li {
  display: flex;
  flex-wrap: wrap;
  align-items: center;
  justify-content: end;
  gap: 0 0.45rem;
  margin: 0;
  overflow-wrap: anywhere;
}

.recipe b { text-align: end }
.reagent { flex: 1 0 4.5rem; color: var(--muted-foreground) }
.recipe small { min-width: 3.25rem; color: var(--muted-foreground); text-align: end }
