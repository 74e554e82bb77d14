fieldset { display: grid; grid-template-columns: minmax(0, 1fr); gap: 0.5rem }

.listed { display: flex; flex-wrap: wrap; align-items: center; gap: 0.25rem 0.75rem; padding: 0.5rem 0.6rem; border: 1px solid var(--line); border-radius: var(--radius) }
.listed:has(:checked) { border-color: var(--primary); background: color-mix(in srgb, var(--primary) 9%, transparent) }

label { flex: 1 1 9rem; min-width: 0; cursor: pointer }
label span { flex: 1; min-width: 0; overflow-wrap: anywhere }
small { color: var(--muted-foreground); white-space: nowrap }

.actions { display: flex; flex-wrap: wrap; margin-inline-start: auto }
.actions button { padding-inline: 0.4rem }
