@import "stet/look";

@palette { color: #b4501e; gray: warm }

:root {
  --radius: 12px;
  --font-heading: Rockwell, "Roboto Slab", Georgia, "DejaVu Serif", serif;
  --paper: light-dark(#fbf1df, #1a1519);
  --panel: light-dark(#fffcf5, #272026);
  --line: light-dark(#e6d5ba, #463a40);
  --good: light-dark(#256b3f, #7fd39c);
  --bad: light-dark(#b3202c, #ff9291);
  --water: light-dark(#2f8791, #3a9aa8);
}

/* Whatever belongs to one kangaroo takes its color from these. */
.side-red { --side: light-dark(#c4501b, #f08445); --side-text: light-dark(#a9410f, #f79d68) }
.side-blue { --side: light-dark(#46609f, #8aa5e6); --side-text: light-dark(#3c5593, #a3b9ee) }

html, body { background: var(--paper) }
h1, h2, h3, p, dt, dd { margin: 0 }
hgroup p { margin-top: 0.3rem }

main {
  display: grid;
  grid-template-columns: minmax(0, 1fr);
  gap: 1rem;
  max-width: 74rem;
  margin-inline: auto;
  padding: 1rem 1.25rem 3rem;
}

.board, .panel {
  overflow: clip;
  border: 1px solid var(--line);
  border-radius: 18px;
  background: var(--panel);
  box-shadow: 0 10px 30px -18px #4d261699;
}

.panel { display: grid; grid-template-columns: minmax(0, 1fr); gap: 1.25rem; padding: clamp(0.9rem, 2.5vw, 1.5rem); outline: none }
.panel h2 { font-size: 1.35rem; font-weight: 700 }

@media (max-width: 700px) {
  main { gap: 0.6rem; padding: 0.6rem 0.5rem 2rem }
}

@media (prefers-reduced-motion: reduce) {
  * { animation: none !important; transition: none !important }
}
