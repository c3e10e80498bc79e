header { display: flex; align-items: center; gap: 0.3rem }
h2 { flex: 1 }
.input { flex: none; gap: 0.25rem; width: 4.4rem; padding-inline: 0.5rem }
.input > input, .input > span { margin: 0; padding-inline: 0 }
.input.due { width: 5.25rem }

.bottles { display: grid; grid-template-columns: 1fr 1fr; gap: 0.3rem }
.bottles button { justify-content: start; min-width: 0; padding-inline: 0.55rem }
.bottles button > span:last-child { overflow: hidden; text-overflow: ellipsis; white-space: nowrap }
.bottles [aria-pressed="true"] { outline: 2px solid var(--primary); background: var(--selected) }
