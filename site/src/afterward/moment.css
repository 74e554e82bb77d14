.moment {
  display: grid;
  grid-template-columns: repeat(auto-fit, minmax(min(19rem, 100%), 1fr));
  align-items: center;
  gap: 1rem 2rem;
  padding-top: 1.25rem;
  border-top: 1px solid var(--line);
}

.picture { overflow: clip; border-radius: var(--radius) }
.account { display: grid; gap: 0.9rem }
h3 { display: flex; flex-wrap: wrap; align-items: center; gap: 0.25rem 0.75rem; color: var(--side-text); font-size: 1.25rem }
.badge { font-family: var(--font-sans); font-size: 0.85rem }

.option { display: grid; grid-template-columns: 1fr auto; gap: 0.2rem }
.gauge { grid-column: 1 / -1; overflow: clip; border-radius: 4px; background: color-mix(in srgb, var(--line) 45%, transparent) }
.gauge span { display: block; height: 0.75rem; background: var(--side); opacity: 0.4; transition: width 300ms }
.taken .gauge span { opacity: 1 }

@media (forced-colors: active) {
  .gauge { border: 1px solid }
  .gauge span { forced-color-adjust: none; opacity: 1 }
}
