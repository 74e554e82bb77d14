.new-race { width: min(34rem, 100vw - 2rem); max-width: none }

fieldset, .names { display: grid; grid-template-columns: repeat(auto-fit, minmax(8.5rem, 1fr)); gap: 0.5rem }

.option { padding: 0.6rem; border: 1px solid var(--line); border-radius: var(--radius); cursor: pointer }
.option:has(:checked) { border-color: var(--primary); background: color-mix(in srgb, var(--primary) 9%, transparent) }
.option small { display: block; color: var(--muted-foreground) }
