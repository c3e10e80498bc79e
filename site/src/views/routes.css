polyline { fill: none; stroke-linecap: round; stroke-linejoin: round }

.route { stroke-width: 3; stroke-dasharray: 0.1 7.9; opacity: 0.8 }
.route.selected { stroke-width: 3; stroke-dasharray: none; opacity: 1 }

.preview { stroke: white; stroke-width: 2; stroke-dasharray: 5 5 }
.target { fill: none; stroke: white; stroke-width: 2 }
.ghost-drop { opacity: 0.65 }

.hazard { color: var(--near-miss); stroke-linecap: round; stroke-linejoin: round }
.hazard.soiled { color: var(--soiled) }
.sign { fill: currentColor; stroke: currentColor; stroke-width: 3 }
.bang { stroke: #08141a; stroke-width: 2.2 }
