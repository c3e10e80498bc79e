.report {
  grid-area: report;
  display: flex;
  flex-direction: column;
  min-height: 0;
  border-inline-start: 1px solid var(--border);
  background: var(--background);
}
