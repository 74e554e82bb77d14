/* The scroll padding keeps whatever takes the focus clear of the footer, even with its warning. */
.new-race { width: min(34rem, 100vw - 2rem); max-width: none; padding-bottom: 0; scroll-padding-block: 0.5rem 9rem }

/* This stays in sight while the rest scrolls by. It's a little wider, to cover focus rings too. */
footer { position: sticky; bottom: 0; flex-wrap: wrap; margin-inline: -0.5rem; padding: 1rem 0.5rem; background: var(--popover) }
footer p { flex-basis: 100% }

fieldset, .names { display: grid; grid-template-columns: repeat(auto-fit, minmax(8.5rem, 1fr)); gap: 0.5rem }

.option { padding: 0.6rem; border: 1px solid var(--line); border-radius: var(--radius); cursor: pointer }
.option:has(:checked) { border-color: var(--primary); background: color-mix(in srgb, var(--primary) 9%, transparent) }
.option small { display: block; color: var(--muted-foreground) }
