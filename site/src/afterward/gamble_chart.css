.gamble-chart {
  --plot-height: 11rem;
  --label-room: 1.5rem;
  display: grid;
  grid-template-columns: 5.25rem minmax(0, 1fr);
  gap: 0.75rem 0.25rem;
  color: var(--muted-foreground);
  font-size: 0.85rem;
}

.axis {
  display: grid;
  align-content: space-between;
  height: calc(var(--plot-height) + 2 * var(--label-room));
  font-weight: 600;
}

.bars { display: flex; overflow-x: auto; padding-inline: 0.9rem }
.has-earlier { --left-fade: 2rem }
.has-later { --right-fade: 2rem }

.has-earlier, .has-later {
  mask-image: linear-gradient(to right, transparent, #000 var(--left-fade, 0px), #000 calc(100% - var(--right-fade, 0px)), transparent);
}

.more { display: flex; font-weight: 600 }
.more .later { margin-left: auto }

.gamble {
  display: grid;
  flex: 1 0 0.5rem;
  min-width: 0;
  container-type: inline-size;
  justify-content: stretch;
  justify-items: center;
  gap: 0.3rem;
  padding: 0 0 0.5rem;
  border: 0;
  border-radius: 8px;
  outline-offset: -2px;
}

.gamble:hover { background: color-mix(in srgb, var(--side) 6%, transparent) }
.gamble[aria-pressed=true] { background: color-mix(in srgb, var(--side) 10%, transparent); box-shadow: inset 0 0 0 2px var(--side) }

.plot { position: relative; width: 100%; height: var(--plot-height); margin-block: var(--label-room) }

.below-zero {
  position: absolute;
  inset: auto 0 calc(-1 * var(--label-room));
  border-top: 1px solid var(--muted-foreground);
  background: color-mix(in srgb, var(--line) 35%, transparent);
}

.bar { position: absolute; inset-inline: 0; width: min(60%, 2.5rem); min-height: 2px; margin-inline: auto; border-radius: 4px 4px 0 0; background: var(--side) }
.bar.down { border-radius: 0 0 4px 4px }
.faulted .bar { background-image: repeating-linear-gradient(45deg, #fff7 0 3px, transparent 3px 7px) }

.edge { position: absolute; inset: auto -1rem 100%; color: var(--side-text); font-size: min(0.78rem, 34cqw); font-weight: 600; text-align: center }
.down .edge { inset: 100% -1rem auto }

.outcome { display: flex; color: var(--foreground); font-size: min(1.1rem, 75cqw) }
.did-fell { color: var(--water) }
.mark { display: flex; padding: 0.14em; border-radius: 50%; color: var(--good); font-size: min(0.85rem, 60cqw) }
.mark.wrong { background: var(--bad); color: var(--panel) }

.legend { display: flex; flex-wrap: wrap; grid-column: 1 / -1; justify-content: center; gap: 0.25rem 1.1rem; padding: 0 }
.legend li { display: flex; align-items: center; gap: 0.35rem; margin: 0 }
.swatch { width: 0.8rem; height: 0.8rem; border-radius: 3px; background: var(--side) }
.stepper { display: flex; grid-column: 1 / -1; align-items: center; justify-content: center; gap: 0.5rem }

/* Bars get thinner so that a long race fits, and then only the picked one has room for a figure. */
@container (max-width: 1.75rem) {
  .edge { font-size: 0.78rem }
  [aria-pressed=false] .edge { display: none }
  [aria-pressed=true] .edge { z-index: 1; border-radius: 4px; background: var(--panel) }
}

@media (max-width: 700px) {
  .gamble-chart { grid-template-columns: minmax(0, 1fr); font-size: 0.78rem }
  .axis { display: flex; justify-content: space-around; height: auto }
}

/* A high-contrast theme would paint over these, and their colors are what tells them apart. */
@media (forced-colors: active) {
  .bar, .swatch, .mark, .did-fell { forced-color-adjust: none }
  .edge { color: CanvasText }
}
