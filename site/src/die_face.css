rect { fill: var(--face, #fffdf7); stroke: var(--edge, none) }
circle { fill: var(--pip, #33211a) }
.blank { fill: none; stroke: var(--muted-foreground); stroke-dasharray: 2 2; stroke-width: 0.6; opacity: 0.6 }
