.stripe { fill: none }
.stripe.odd { fill: #ffffff06 }
.stripe.selected { fill: var(--selected) }

.playhead { fill: var(--primary); opacity: 0.16 }

.thread { stroke-width: 2; opacity: 0.35 }
.transfer { fill: none; stroke-width: 2.5; opacity: 0.8 }

.cell rect { fill: currentColor }
.cell path { fill: none; stroke: #08141a; stroke-width: 1.7; stroke-linecap: round; stroke-linejoin: round }

.cell:is([data-mark="wait"], [data-mark="inserted"], [data-mark="hold"]) rect { fill: var(--background) }
.cell:is([data-mark="wait"], [data-mark="inserted"], [data-mark="hold"]) path { stroke: currentColor }
.cell:is([data-mark="wait"], [data-mark="inserted"]) rect { stroke: currentColor }
.cell[data-mark="inserted"] rect { stroke-dasharray: 3 2.5 }
.cell[data-mark="hold"] rect { fill: none }
.cell[data-mark="hold"] path { stroke-width: 3.2 }
.cell:is([data-mark="merge"], [data-mark="split"], [data-mark="drain"]) rect { stroke: white; stroke-width: 1.5 }

.legend { display: flex; gap: 1rem; margin: 0; padding: 0; color: var(--muted-foreground); font-size: 0.85rem }
.legend li { display: flex; align-items: center; gap: 0.35rem; margin: 0 }
.legend svg { width: 1.9rem }

.flag { fill: none; stroke: var(--near-miss); stroke-width: 1.75 }
.flag.soiled { stroke: var(--soiled) }

@media (width < 48rem) {
  .legend { display: none }
}
