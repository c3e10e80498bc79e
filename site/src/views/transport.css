.transport {
  display: flex;
  flex-wrap: wrap;
  align-items: center;
  gap: 0.25rem 0.75rem;
  padding: 0.5rem 1rem;
}

.play { width: 5.75rem }
.jumps { display: flex }
.clock { min-width: 6.5rem; font-weight: 600; font-variant-numeric: tabular-nums }
input[type="range"] { flex: 1 1 8rem; width: auto }
