.scorecard { padding: 1rem; border-radius: var(--radius); background: color-mix(in srgb, var(--side) 9%, transparent) }
h3 { margin-bottom: 0.5rem; color: var(--side-text); font-size: 1.15rem }
dl { display: block }
dl div { display: flex; align-items: baseline; justify-content: space-between; gap: 0.75rem; padding-block: 0.55rem; border-top: 1px solid var(--line) }
dd { font-weight: 700; font-variant-numeric: tabular-nums; white-space: nowrap }
