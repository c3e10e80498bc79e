header { display: flex; align-items: center; justify-content: space-between }
.input { width: 5.25rem }

.bottles { display: grid; grid-template-columns: 1fr 1fr; gap: 0.3rem }
.bottles button { justify-content: start; min-width: 0; padding-inline: 0.55rem }
.bottles button > span:last-child { overflow: hidden; text-overflow: ellipsis; white-space: nowrap }
.bottles [aria-pressed="true"] { outline: 2px solid var(--primary); background: var(--selected) }
