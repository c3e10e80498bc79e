.fields { display: grid; grid-template-columns: repeat(2, minmax(0, 1fr)); gap: 0.75rem }
.input { padding-inline-start: 0.75rem }
.input > :global(.swatch) { margin: 0 0.4rem 0 0; padding: 0 }
