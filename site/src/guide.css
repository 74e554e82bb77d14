.guide { display: grid; grid-template-columns: repeat(auto-fit, minmax(14.5rem, 1fr)); gap: 1rem 1.75rem; padding: 0.5rem 0.75rem }
h2 { display: flex; align-items: center; gap: 0.5rem; margin-bottom: 0.25rem; color: var(--primary-text); font-size: 1rem }
p { color: var(--muted-foreground); font-size: 0.9rem }

.keys { display: flex; flex-wrap: wrap; justify-content: center; align-items: center; gap: 0.5rem; color: var(--muted-foreground); font-size: 0.85rem }
.keys :global(div) { gap: 0.5rem; padding: 0 0.6rem; border: 0 }
.keys :global(kbd kbd) { border-radius: 4px; background: var(--panel) }

@media (700px < width < 1100px) {
  .guide { grid-template-columns: 1fr 1fr }
}

@media (max-width: 700px) {
  .keys { display: none }
}
