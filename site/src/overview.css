.overview {
  display: grid;
  grid-template-columns: fit-content(30%) minmax(0, 1fr) 4.25rem;
  align-items: center;
  column-gap: 0.75rem;
  padding: 0.6rem clamp(0.75rem, 2vw, 1.5rem);
  line-height: 1.25;
}

.fence-name { grid-column: 1 / -1; font-size: 0.95rem; text-align: center; overflow-wrap: anywhere }

.lane { display: contents }
.lane strong { grid-column: 1; overflow: hidden; text-overflow: ellipsis; white-space: nowrap }
.lane :is(strong, b) { color: var(--side-text) }
.score { color: var(--muted-foreground); font-variant-numeric: tabular-nums; text-align: end; white-space: nowrap }

svg { width: 100%; height: 0.6rem; border-radius: 3px }
.lane svg { background: color-mix(in srgb, var(--line) 45%, transparent) }
.lane rect { fill: var(--side); transition: width 500ms }
.reached { opacity: 0.4 }
.ground { grid-column: 2 }
