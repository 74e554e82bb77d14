.frame { container-type: inline-size }

.scene {
  --sky-high: light-dark(#8fc9d6, #10162f);
  --sky-middle: light-dark(#fbe6b8, #2c2c58);
  --sky-low: light-dark(#fbc486, #7a4a68);
  display: block;
  width: 100%;
  aspect-ratio: 3;
  background: linear-gradient(var(--sky-high), var(--sky-middle) 35%, var(--sky-low) 62%);
}

.scene :global(.sliding) { transition: translate 600ms ease-in-out }
.lead-in { translate: 200px }
.flag { fill: var(--side); stroke: var(--side); stroke-width: 2.5; stroke-linejoin: round }

/* A narrow frame shows the left of the picture, which still has room for the longest hop. */
@container (max-width: 700px) {
  .scene { aspect-ratio: 1.65 }
  .lead-in { translate: 80px }
}
