.posts { display: grid; grid-template-columns: repeat(auto-fill, minmax(max(2.4rem, 9%), 1fr)); gap: 3px }
.posts > * { display: grid; place-content: center; min-width: 0; height: 2.5rem; padding: 0; border-radius: 6px }

span { color: var(--muted-foreground); font-size: 0.75rem }

button { background: light-dark(#e3e2a8, #50552c); color: var(--foreground); touch-action: manipulation }

/* A ditch has its own shape and a wide one has stripes, so neither is told by color alone. */
button[aria-pressed=true] { border-radius: 2px 2px 1rem 1rem; background: light-dark(#226f78, #2a7f8c); color: #fff; font-weight: 700 }
button.too-wide { background: repeating-linear-gradient(45deg, #b3202c 0 5px, #7d141d 5px 10px) }
