.report {
  grid-area: report;
  display: flex;
  flex-direction: column;
  min-height: 0;
  border-inline-start: 1px solid var(--border);
  background: var(--background);
}

.parts { flex: none; margin: 0; padding-inline: 1rem }

.part {
  display: flex;
  flex: 1;
  flex-direction: column;
  gap: 0.5rem;
  min-height: 0;
  margin: 0;
  padding: 0.75rem;
  overflow: auto;
}
