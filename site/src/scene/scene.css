.frame { container-type: inline-size }

.scene {
  display: block;
  width: 100%;
  aspect-ratio: 3;
  background: linear-gradient(
    light-dark(#8fc9d6, #10162f),
    light-dark(#fbe6b8, #2c2c58) 35%,
    light-dark(#fbc486, #7a4a68) 62%
  );
}

.scene :global(.sliding) { transition: translate 600ms ease-in-out }
.lead-in { translate: 200px }
.flag { fill: var(--side); stroke: var(--side); stroke-width: 2.5; stroke-linejoin: round }

/* A narrow frame shows the left of the picture, which still has room for the longest hop. */
@container (max-width: 700px) {
  .scene { aspect-ratio: 1.65 }
  .lead-in { translate: 80px }
}
