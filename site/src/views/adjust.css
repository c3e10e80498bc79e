.line {
  display: flex;
  align-items: center;
  justify-content: space-between;
  gap: 0.5rem;
  font-weight: 400;
  white-space: nowrap;
}

input, select { min-height: 0; height: 2rem; padding-block: 0 }
input { width: 3.5rem; padding-inline: 0.25rem; text-align: center }
select { flex: 1; width: 0 }
.link[aria-pressed="true"] { font-weight: 700 }
