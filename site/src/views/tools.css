.tools {
  grid-area: tools;
  min-height: 0;
  overflow: auto;
  border-inline-end: 1px solid var(--border);
  background: var(--background);
}

.tools > :global(section) { display: grid; grid-template-columns: minmax(0, 1fr); gap: 0.5rem; padding: 0.75rem }
.tools > :global(section + section) { border-top: 1px solid var(--border) }
.tools :global(h2) { margin: 0; font-size: 1rem }
