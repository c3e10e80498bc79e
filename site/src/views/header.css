.header {
  grid-area: header;
  display: flex;
  flex-wrap: wrap;
  align-items: center;
  gap: 0.25rem 1rem;
  padding: 0.5rem 1rem;
  border-bottom: 1px solid var(--border);
  background: var(--background);
}

h1 {
  display: flex;
  align-items: center;
  gap: 0.5rem;
  margin: 0;
  font-size: 1.1rem;
  white-space: nowrap;
}

h1 :global(svg) { color: var(--primary-text) }

.title {
  flex: 1 1 8rem;
  width: 0;
  max-width: 24rem;
  border-color: transparent;
  background: none;
  box-shadow: none;
  text-overflow: ellipsis;
}

.title:hover, .title:focus { border-color: var(--input) }

.buttons { display: flex; flex-wrap: wrap; align-items: center; margin-inline-start: auto }

@media (width < 40rem) {
  .buttons { flex: 1 0 100%; justify-content: space-between }
  .buttons :global(button) { width: auto; min-width: 0; padding-inline: 0.25rem }
}
