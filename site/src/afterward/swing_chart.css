figure { display: grid; grid-template-columns: auto minmax(0, 1fr); gap: 0.5rem; margin: 0 }
figcaption { grid-column: 1 / -1; margin: 0; color: var(--foreground); font-size: 1rem; font-weight: 600 }
small { grid-column: 2 }
small, .scale { color: var(--muted-foreground); font-size: 0.8rem }
.scale { display: grid; align-content: space-between; line-height: 1; text-align: end }

.swings { width: 100%; height: 11rem; overflow: visible }
.share { fill: color-mix(in srgb, var(--side) 30%, var(--panel)) }

path, polyline { fill: none; stroke: var(--foreground); vector-effect: non-scaling-stroke }
polyline { stroke-width: 2; stroke-linejoin: round }
.even { opacity: 0.25 }
.marked { stroke-dasharray: 4 4 }
