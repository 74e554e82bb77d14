.scene { display: block; width: 100%; aspect-ratio: 3 }
.scene :global(.sliding) { transition: translate 600ms ease-in-out }
.lead-in { translate: 200px }
.flag { fill: var(--side); stroke: var(--side); stroke-width: 2.5; stroke-linejoin: round }

/* A phone shows the left of the picture, which still has room for the longest hop. */
@media (max-width: 700px) {
  .scene { aspect-ratio: 1.65 }
  .lead-in { translate: 80px }
}
